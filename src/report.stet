// Words what corefit prints.
import unicode
import ./roster { Thread }
import ./usage { percent }

pub fn thread_table(threads: [Thread]) -> Text {
  var rows: List<List<Text>> = [["TID", "NAME", "RUNNING", "QUEUED", "CPUS"]]
  for thread in threads {
    (running, queued) = (percent(thread.usage.running), percent(thread.usage.queued))
    rows.push(["{thread.id.tid}", thread.name, running, queued, "{thread.mask}"])
  }

  unicode.format_table(rows, [:right, :left, :right, :right])
}
