// Which slots of `tiles` may be written.
//
// A slot that a page leaves is first *left behind*. The next commit *retires* it, and it's *free*
// once there has been a moment with no readers.
import ./manifests { Manifest, Slot }

pub type Slots {
  pub readonly count: Size = 0,
  // Pages that have been given a new slot since the last commit, and can be written there again.
  moved: Set<Int> = Set(),
  // The slots that those pages left, which the last commit still needs.
  left_behind: List<Slot> = [],
  // Slots that the last commit doesn't need, but that a reader of an older one may.
  retired: List<Slot> = [],
  free: List<Slot> = [],
}

pub fn Slots.new() -> Slots { Slots {} }

// Those that the manifest doesn't name start out retired.
pub fn Slots.of(count: Size, manifest: Manifest) -> Slots {
  var is_used = List.filled(count, false), retired = List<Slot>()
  for _, stored in manifest.pages { is_used[stored.slot] = true }
  for slot in reverse 0..count {
    if not is_used[slot] { retired.push(slot) }
  }

  Slots { count, retired }
}

// Where to write a page that's now in the slot `current`, if it's in any.
pub fn Slots.choose(edit self, number: Int, current: Slot?) -> Slot {
  if current is some(slot) {
    if @moved.has(number) { return slot }
    @leave(slot)
  }

  _ = @moved.add(number)
  if @free.pop() is some(slot) { return slot }
  @count += 1
  @count - 1
}

pub fn Slots.leave(edit self, slot: Slot) { @left_behind.push(slot) }

pub fn Slots.note_commit(edit self) {
  @moved.clear()
  @retired.append(replace(edit @left_behind, []))
}

pub fn Slots.has_retired(self) -> Bool { not @retired.is_empty() }
pub fn Slots.free_retired(edit self) { @free.append(replace(edit @retired, [])) }

// The free slots from `end` on won't be chosen.
pub fn Slots.stop_using_from(edit self, end: Size) { @free.retain(slot => slot < end) }

// The pages have to fill just the first `count` slots.
pub fn Slots.shrink_to(edit self, count: Size) {
  @free.clear()
  @count = count
}
