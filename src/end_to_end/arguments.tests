// The help, and the commands that are refused.
import server/scenarios { run_command, write_file }
import ../main { failure, output, with_chart, with_machine }

test "the help lists compact" with scenarios {
  with_chart(() => expect output("--help").contains("give back the space"))
}

test "a command that's refused changes nothing" with scenarios {
  with_chart(() => {
    expect run_command("c add 1,1 70,0") == failure(2, "70,0 is off the chart, which ends at 69,2")
    expect run_command("c add --from -", input: "1,1\n2 2\n")
      == failure(2, `line 2 of "standard input" must be X,Y or X,Y:X,Y, each from 0 to 65535`)
    write_file("good", "1,1\n2,2\n")
    write_file("bad", "3\n")
    expect run_command("c add --from good --from bad")
      == failure(2, "line 1 of bad must be X,Y or X,Y:X,Y, each from 0 to 65535")
    expect run_command("c create 5 5") == failure(1, `"c/manifest": it already exists`)
    expect run_command("d status") == failure(1, "there's no chart there (make one with create)")
    expect run_command("d add 1,1") == failure(1, "there's no chart there (make one with create)")
    expect run_command("d compact") == failure(1, "there's no chart there (make one with create)")
    for arguments in [
      "c add",
      "c add 1",
      "c add -1,0",
      "c add 0,65536",
      "c add 1,1:",
      "d create 0 5",
      "d create 65537 5",
      "c settle --steps -1",
      "c settle --save-every 0",
      "c status --cache 0",
      "c compact 1,1",
      "c compact --steps 1",
    ] {
      expect run_command(arguments).exit_code == 2
    }

    expect output("c status") == "70 by 3, 0 shoals, settled\n"
  })
}

test "a refused create leaves an unsettled chart to be drawn as it was" with scenarios {
  with_machine(() => {
    expect output("pool create 7 3") == ""
    expect output("pool add 1,1") == "added 1 shoal\ntook 21 steps, settled\n"
    expect output("pool add 6,0 --steps 0")
      == "added 1 shoal\ntook 0 steps, unsettled: 0 clearing and 1 spreading, in 1 tile\n"
    expect run_command("pool create 5 5") == failure(1, `"pool/manifest": it already exists`)
    expect output("pool show") == "2 1 2 3 4?5?#\n1 # 1 2 3 4?5?\n2 1 2 3 4 5?6?\n"
  })
}
