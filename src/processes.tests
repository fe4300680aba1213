import file_details
import system { FakeDisk }

with Fs, Disk, FileInfo, FileControl = FakeDisk.new()

fn set_process(id: Int, parent: Int, resident: Int, share: Int, swapped: Int = 0) {
  io.make_folders("/proc/{id}")
  io.save(
    "/proc/{id}/status",
    "Name:\tPPid: 1\nPPid:\t{parent}\nVmSize:\t 9000 kB\nVmRSS:\t {resident} kB\nVmSwap:\t {swapped} kB\n",
  )
  io.save("/proc/{id}/smaps_rollup", "Rss: {resident} kB\nPss: {share} kB\nSwapPss: 0 kB\n")
  io.save("/proc/{id}/oom_score", "667\n")
}

fn new_gauge() -> Gauge {
  set_process(1, parent: 0, resident: 8000, share: 8000)
  set_process(9, parent: 1, resident: 7000, share: 7000)
  gauge = Gauge.new(9)
  set_process(10, parent: 9, resident: 6000, share: 6000)  // the tracker
  gauge
}

fn Gauge.settled_kilobytes(edit self) -> Int {
  @take_reading()
  @take_reading()
  @peak / 1024
}

test "the peak is the sum over the command's processes, and nobody else's" {
  var gauge = new_gauge()
  set_process(11, parent: 10, resident: 100, share: 100)
  set_process(5, parent: 11, resident: 200, share: 200)
  set_process(13, parent: 5, resident: 400, share: 400)
  set_process(14, parent: 1, resident: 5000, share: 5000)
  expect gauge.settled_kilobytes() == 700

  io.remove_tree("/proc/13")
  expect gauge.settled_kilobytes() == 700
}

data Worker {
  parent: u8,
  kilobytes: u16,
  has_main_thread: Bool,
  hides_pages: Bool,
  has_parents_size: Bool,
  is_spawning: Bool,  // It has called vfork, and that child is still using its pages.
}

// Once its main thread has exited, a process's memory shows only under its other threads.
fn set_worker(id: Int, parent: Int, worker: Worker) {
  set_thread("/proc/{id}", parent, worker, is_running: worker.has_main_thread)
  set_thread("/proc/{id}/task/{id}", parent, worker, is_running: worker.has_main_thread)
  set_thread("/proc/{id}/task/{id + 1}", parent, worker, is_running: true)
  io.save("/proc/{id}/oom_score", "667\n")
}

fn set_thread(folder: Path, parent: Int, worker: Worker, is_running: Bool) {
  io.make_folders(folder)
  io.save("{folder}/status", "PPid:\t{parent}\n")
  if not is_running { return }

  io.append_lines("{folder}/status", "VmSize:\t9000 kB\nVmRSS:\t{worker.kilobytes} kB\n")
  io.save("{folder}/smaps_rollup", "Pss: {worker.kilobytes} kB\n")
  if worker.hides_pages { file_details.chmod("{folder}/smaps_rollup", 0) }
}

test "every process's own memory counts once, whichever started it and however little /proc shows" (
  workers: List<Worker>,
) {
  var gauge = new_gauge(), started: List<(Int, u16)> = [(10, 1)], total = 0
  for index, drawn in workers.first_items(8) {
    id = 100 + 4 * index
    (parent, parents_size) = started[Int(drawn.parent) % started.size]
    worker = if drawn.has_parents_size {
      Worker { ..drawn, kilobytes: parents_size }
    } else {
      drawn
    }

    set_worker(id, parent, worker)
    started.push((id, worker.kilobytes))
    total += worker.kilobytes

    if worker.is_spawning {
      set_worker(id + 2, id, worker)
      io.save("/proc/{id + 2}/oom_score", "0\n")
    }
  }

  expect gauge.settled_kilobytes() == total
}

test "pages that workers share are counted once" {
  var gauge = new_gauge()
  set_process(11, parent: 10, resident: 1000, share: 550)
  set_process(12, parent: 11, resident: 990, share: 540)
  expect gauge.settled_kilobytes() == 1090
}

test "a child that's borrowing its parent's memory adds nothing" {
  var gauge = new_gauge()
  set_process(11, parent: 10, resident: 1000, share: 1000)
  set_process(12, parent: 11, resident: 1000, share: 1000)
  io.save("/proc/12/oom_score", "0\n")
  expect gauge.settled_kilobytes() == 1000
}

test "a worker counts where no process has an OOM score" {
  var gauge = new_gauge()
  set_process(11, parent: 10, resident: 1000, share: 1000)
  set_process(12, parent: 11, resident: 1000, share: 1000)
  for id in [11, 12] { io.save("/proc/{id}/oom_score", "0\n") }
  expect gauge.settled_kilobytes() == 2000
}

test "a child of vfork that's caught just as it lets go adds nothing" {
  var gauge = new_gauge()
  set_process(11, parent: 10, resident: 1000, share: 1000)
  set_process(12, parent: 11, resident: 1000, share: 1000)
  for score in [0, 667] {
    io.save("/proc/12/oom_score", "{score}\n")
    gauge.take_reading()
  }

  expect gauge.peak == 1000 * 1024
}

test "swapped memory counts, from the first reading" {
  var gauge = new_gauge()
  set_process(11, parent: 10, resident: 100, share: 100, swapped: 900)
  gauge.take_reading()
  expect gauge.peak == 1000 * 1024
}

test "a process that takes over an old ID is counted" {
  set_process(7, parent: 1, resident: 1, share: 1)
  var gauge = new_gauge()
  io.remove_tree("/proc/7")
  gauge.take_reading()
  set_process(7, parent: 10, resident: 300, share: 300)
  expect gauge.settled_kilobytes() == 300
}

test "an impossible figure fails the reading" {
  var gauge = new_gauge()
  set_process(11, parent: 10, resident: 1, share: 1, swapped: 22_337_203_685_477_580)
  expect gauge.take_reading() fails io.Error { reason: :invalid, .. }
}

test "the signals that a process ignores are read from its mask" {
  io.make_folders("/proc/9")
  io.save("/proc/9/status", "SigBlk:\t0000000000000002\nSigIgn:\t8000000000000201\n")
  expect ignored_signals(9) == [:hup, :usr1, :rt30]
  expect ignored_signals(10) == []
}
