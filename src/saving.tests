import file_details
import sockets { FakeSignals, Signals }
import system { FakeDisk }
import unix { FileInfo }

with Fs, Disk, FileInfo, FileControl = FakeDisk.new(), Signals = FakeSignals.new()

type Out = roll | link_to_roll | other

fn path_of(out: Out) -> Path {
  match out {
    :roll => "roll.pbm"
    :link_to_roll => "link"
    :other => "roll.pbm.2"
  }
}

type Several = Int where 1 <= it <= 5

// `kill` and `finish` pick one of the saves that are running.
type Step = start(is_other: Bool, Several) | kill(u8) | finish(u8) | save(Out)
type Steps = List<Step> where it.size <= 20

type Running { draft: Draft, hidden_name: Text, out: Out, contents: u8 }

fn hidden_names() -> List<Text> { io.list_names(".").filter(name => name.starts_with(".")) }

test "a killed save's draft is found after as many as 99 that have ended" {
  var drafts = List.filled_by(101, _ => Draft.start("roll.pbm", 0) else panic("it's a free name"))
  _ = drafts.pop()
  for draft in drafts { _ = Disk.unlink(draft.file) }
  expect hidden_names().size == 1
  save("roll.pbm", 0, _ => {})
  expect hidden_names() == []
}

test "a save removes just the drafts of its name's killed saves, and the rest can finish" (
  steps: Steps,
) {
  file_details.make_symlink("roll.pbm", "link")
  var running = List<Running>()
  for i, step in steps {
    match step {
      :start(is_other, count) => for _ in 0..count {
        out: Out = if is_other { :other } else { :roll }
        draft = Draft.start(path_of(out), 1) else panic("it can be replaced")
        :ok(place) = FileInfo.real_path_of(draft.file) else panic("a draft has a name")
        hidden_name: Text = place.trim_prefix("/here/")
        running.push(Running { draft, hidden_name, out, contents: u8.wrap(i) })
      }
      :kill(pick) => if not running.is_empty() { _ = running.remove(Int(pick) % running.size) }
      :finish(pick) => if not running.is_empty() {
        var job = running.remove(Int(pick) % running.size)
        path = path_of(job.out)
        contents = job.contents
        job.draft.fill_and_swap_in(path, add => add([contents]))
        expect io.read(path) == [contents]
      }
      :save(out) => {
        is_other = out is :other
        left = hidden_names().filter(name => {
          name.starts_with(".roll.pbm.2.") != is_other
            or running.any(job => job.hidden_name == name)
        })

        path = path_of(out)
        save(path, 1, add => add([7]))
        expect hidden_names() == left and io.read(path) == [7]
      }
    }
  }
}
