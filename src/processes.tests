import file_details
import system { FakeDisk }

with Fs, Disk, FileInfo, FileControl = FakeDisk.new()

// What /proc shows of a process. Its memory is in kilobytes.
data Entry {
  parent: Int,
  resident: Int,
  share: Int? = none,  // of what's resident, if other processes have some of those pages too
  swapped: Int = 0,
  oom_score: Int = 667,
  has_main_thread: Bool = true,
  hides_pages: Bool = false,
}

// It has a second thread, under which its memory still shows once the main one has exited.
fn set_process(id: Int, entry: Entry) {
  set_thread("/proc/{id}", entry, is_running: entry.has_main_thread)
  set_thread("/proc/{id}/task/{id}", entry, is_running: entry.has_main_thread)
  set_thread("/proc/{id}/task/{id + 1000}", entry, is_running: true)
  io.save("/proc/{id}/oom_score", "{entry.oom_score}\n")
}

fn set_thread(folder: Path, entry: Entry, is_running: Bool) {
  io.make_folders(folder)
  io.save("{folder}/status", "Name:\tPPid: 1\nPPid:\t{entry.parent}\n")
  if not is_running { return }

  io.append_lines(
    "{folder}/status",
    "VmSize:\t 9000 kB\nVmRSS:\t {entry.resident} kB\nVmSwap:\t {entry.swapped} kB\n",
  )

  share = entry.share else entry.resident
  io.save("{folder}/smaps_rollup", "Rss: {entry.resident} kB\nPss: {share} kB\nSwapPss: 0 kB\n")
  if entry.hides_pages { file_details.chmod("{folder}/smaps_rollup", 0) }
}

fn new_gauge() -> Gauge {
  set_process(1, Entry { parent: 0, resident: 8000 })
  set_process(9, Entry { parent: 1, resident: 7000 })
  gauge = Gauge.new(9)
  set_process(10, Entry { parent: 9, resident: 6000 })  // the tracker
  gauge
}

fn Gauge.settled_kilobytes(edit self) -> Int {
  @take_reading()
  @take_reading()
  @peak / 1024
}

test "the peak is the sum over the command's processes, and nobody else's" {
  var gauge = new_gauge()
  set_process(11, Entry { parent: 10, resident: 100 })
  set_process(5, Entry { parent: 11, resident: 200 })
  set_process(13, Entry { parent: 5, resident: 400 })
  set_process(14, Entry { parent: 1, resident: 5000 })
  expect gauge.settled_kilobytes() == 700

  io.remove_tree("/proc/13")
  expect gauge.settled_kilobytes() == 700
}

data Worker {
  parent: u8,
  kilobytes: u16,
  has_main_thread: Bool,
  hides_pages: Bool,
  has_parents_size: Bool,
  is_spawning: Bool,  // It has called vfork, and that child is still using its pages.
}

test "every process's own memory counts once, whichever started it and however little /proc shows" (
  workers: List<Worker>,
) {
  var gauge = new_gauge(), started: List<(Int, Int)> = [(10, 1)], total = 0
  for index, worker in workers.first_items(8) {
    id = 100 + 4 * index
    (parent, parents_size) = started[Int(worker.parent) % started.size]
    entry = Entry {
      parent,
      resident: if worker.has_parents_size { parents_size } else { worker.kilobytes },
      has_main_thread: worker.has_main_thread,
      hides_pages: worker.hides_pages,
    }

    set_process(id, entry)
    started.push((id, entry.resident))
    total += entry.resident
    if worker.is_spawning {
      set_process(id + 2, Entry { ..entry, parent: id, oom_score: 0 })
    }
  }

  expect gauge.settled_kilobytes() == total
}

test "pages that workers share are counted once" {
  var gauge = new_gauge()
  set_process(11, Entry { parent: 10, resident: 1000, share: 550 })
  set_process(12, Entry { parent: 11, resident: 990, share: 540 })
  expect gauge.settled_kilobytes() == 1090
}

test "a child that's borrowing its parent's memory adds nothing" {
  var gauge = new_gauge()
  set_process(11, Entry { parent: 10, resident: 1000 })
  set_process(12, Entry { parent: 11, resident: 1000, oom_score: 0 })
  expect gauge.settled_kilobytes() == 1000
}

test "a worker counts where no process has an OOM score" {
  var gauge = new_gauge()
  set_process(11, Entry { parent: 10, resident: 1000, oom_score: 0 })
  set_process(12, Entry { parent: 11, resident: 1000, oom_score: 0 })
  expect gauge.settled_kilobytes() == 2000
}

test "a child of vfork that's caught just as it lets go adds nothing" {
  var gauge = new_gauge()
  set_process(11, Entry { parent: 10, resident: 1000 })
  for oom_score in [0, 667] {
    set_process(12, Entry { parent: 11, resident: 1000, oom_score })
    gauge.take_reading()
  }

  expect gauge.peak == 1000 * 1024
}

test "swapped memory counts, from the first reading" {
  var gauge = new_gauge()
  set_process(11, Entry { parent: 10, resident: 100, swapped: 900 })
  gauge.take_reading()
  expect gauge.peak == 1000 * 1024
}

test "a process that takes over an old ID is counted" {
  set_process(7, Entry { parent: 1, resident: 1 })
  var gauge = new_gauge()
  io.remove_tree("/proc/7")
  gauge.take_reading()
  set_process(7, Entry { parent: 10, resident: 300 })
  expect gauge.settled_kilobytes() == 300
}

test "an impossible figure fails the reading" {
  var gauge = new_gauge()
  set_process(11, Entry { parent: 10, resident: 1, swapped: 22_337_203_685_477_580 })
  expect gauge.take_reading() fails io.Error { reason: :invalid, .. }
}

test "the signals that a process ignores are read from its mask" {
  io.make_folders("/proc/9")
  io.save("/proc/9/status", "SigBlk:\t0000000000000002\nSigIgn:\t8000000000000201\n")
  expect ignored_signals(9) == [:hup, :usr1, :rt30]
  expect ignored_signals(10) == []
}
