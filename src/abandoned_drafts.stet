// Finds and removes the drafts that killed saves have left, and spares those of running saves.
part of saving

// A new draft takes the lowest number that no running save has, and the library removes any killed
// save's draft that had it. So holding spare drafts, up to the last number that's taken, removes
// them all, and leaves it to the library's locks to tell which those are.
fn remove_abandoned_drafts(folder: OpenFile, name: [u8], own: OpenFile) {
  first = name_of(own) else return
  last = last_number(folder, first)
  var spares = List<OpenFile>(), reached = first.number
  while reached < last and tasks.yield_now() {
    :ok(spare) = Disk.draft(folder, name, :writable, none) else break
    reached = name_of(spare)?.number else last
    spares.push(spare)
  }

  for spare in spares { _ = Disk.unlink(spare) }
}

// A name's first draft is .NAME.HASH.saving~, its second is .NAME.HASH-2.saving~, and so on.
data DraftName { stem: Text, number: Int }

const draft_ending = ".saving~"

fn name_of(draft: OpenFile) -> DraftName? {
  :ok(path) = FileInfo.real_path_of(draft) else return none
  (_, some(name)) = (try path.strip_suffix(draft_ending)).cut_last('/') else return none
  (start, some(tag)) = name.cut_last('.') else return none
  (hash, digits) = tag.cut('-')
  DraftName { stem: "{start}.{hash}", number: try (digits else "1").to_int() }
}

// Saves that have ended leave unused numbers, but only this many if as many ran at once.
const longest_gap = 100

// The program's limits don't let it list the folder, so it tries the numbers in turn.
fn last_number(folder: OpenFile, first: DraftName) -> Int {
  var last = first.number, number = first.number
  while number < last + longest_gap {
    number += 1
    name = system.raw_name_bytes("{first.stem}-{number}{draft_ending}")
    if FileInfo.stat(folder.entry(name), false) is :ok(_) { last = number }
  }

  last
}
