// Reads from /proc how much memory a command uses, with all the processes that it has started,
// and which signals a process ignores.
import io
import unix { SignalKind }

// `folder` is where in /proc it was read.
data Status { folder: Path, parent: Int, address_space: Int, in_use: Int }

// Follows a command that the process `root` starts as a `:tree`. Root's one child is then the
// runtime's tracker, which adopts the command's orphans, and all that's below it is the command's.
pub type Gauge {
  root: Int,
  strangers: Set<Int>,         // processes that are older than the command
  previous: Set<Int> = Set(),  // those that had their own memory at the last reading
  pub readonly peak: Int = 0,  // in bytes
}

// Call this before the command starts.
pub fn Gauge.new(root: Int) -> Gauge { Gauge { root, strangers: Set.of(process_ids()) } }

pub fn Gauge.take_reading(edit self) {
  claim @peak >= old @peak

  // A stranger that has exited is forgotten, since the command may be given its ID.
  living = Set.of(process_ids())
  @strangers.retain(id => living.has(id))

  var statuses = Map<Int, Status>()
  for id in living.difference(@strangers) {
    if read_status(id) is some(status) { statuses[id] = status }
  }

  members = descendants(@root, statuses).filter(id => statuses[id].parent != @root)
  for id in members { @peak = max(@peak, statuses[id].in_use) }

  // Until a new child runs its own program, it may be using its parent's very pages (vfork), which
  // the kernel then counts in full for both. So the sum leaves out any that could be in that state.
  // One reading can't rule it out, since Linux unmarks the child just before the two part.
  owners = members.filter(id => not is_borrowing(id, statuses))
  settled = owners.filter(id => @previous.has(id))
  @previous = Set.of(owners)

  // Reading the shares walks every page, so it's skipped if the sum couldn't be a new peak.
  if settled.sum(id => statuses[id].in_use) > @peak {
    @peak = max(@peak, settled.sum(id => read_share(statuses[id])))
  }
}

fn descendants(root: Int, statuses: Map<Int, Status>) -> List<Int> {
  var family: List<Int> = [root], next = 0
  while next < family.size {
    for id, status in statuses {
      if status.parent == family[next] { family.push_unique(id) }
    }

    next += 1
  }

  copy family[1..]
}

// A forked worker can have just its parent's size too. But Linux gives a child of vfork an OOM
// score of 0, since killing it would free nothing. If the parent's is also 0, the child counts.
fn is_borrowing(id: Int, statuses: Map<Int, Status>) -> Bool {
  child = statuses[id]
  statuses.get(child.parent) is some(parent)
    and parent.address_space == child.address_space
    and parent.in_use == child.in_use
    and oom_score(id) == 0
    and oom_score(child.parent) != 0
}

// Returns none if the process has exited.
fn oom_score(id: Int) -> Int? { (try read_details("/proc/{id}/oom_score")).trim().to_int() }

fn process_ids() -> List<Int> { io.list_names("/proc").filter_map(name => name.to_int()) }

// Returns no threads if the process has exited, or is hidden from this user.
fn thread_ids(id: Int) -> List<Int> {
  names = io.list_names("/proc/{id}/task") catch e {
    if e.reason is :missing | :denied | :other { return [] }
    fail e
  }

  names.filter_map(name => name.to_int())
}

// Returns none if the process has exited.
fn read_status(id: Int) -> Status? {
  status = try read_status_in("/proc/{id}")
  if status.address_space > 0 { return status }

  // Once its main thread has exited, a process's memory shows only under its other threads.
  for thread in thread_ids(id) {
    other = read_status_in("/proc/{id}/task/{thread}") else continue
    if other.address_space > 0 { return other }
  }

  status
}

fn read_status_in(folder: Path) -> Status? {
  text = try read_details("{folder}/status")

  // A thread that's exiting, or that belongs to the kernel, has no lines about memory.
  Status {
    folder,
    parent: try field(text, "PPid:"),
    address_space: memory_field(text, "VmSize:"),
    in_use: memory_field(text, "VmRSS:") + memory_field(text, "VmSwap:"),
  }
}

// The memory that a process uses, with each shared page divided among those that share it, as
// forked workers do. If its pages are hidden, as a set-user-ID program's are, they all count.
fn read_share(status: Status) -> Int {
  text = io.read("{status.folder}/smaps_rollup") catch e {
    if e.reason is :denied { return status.in_use }
    if e.reason is :missing | :other { return 0 }  // It has exited.
    fail e
  }

  memory_field(text, "Pss:") + memory_field(text, "SwapPss:")
}

// Returns no signals if /proc doesn't show the process.
pub fn ignored_signals(id: Int) -> List<SignalKind> {
  text = read_details("/proc/{id}/status") else return []
  mask = word_after(text, "SigIgn:")?.parse_digits_u64(16) else fail io.error("/proc", :invalid)
  SignalKind.all.filter(kind => ((mask >> (kind.number - 1)) & 1) == 1)
}

// Returns none if the process has exited, or is hidden from this user. One that exits between the
// open and the read gives ESRCH, which is reported as `:other`.
fn read_details(path: Path) -> List<u8>? {
  io.read(path) catch io.Error { reason: :missing | :denied | :other, .. } { return none }
}

// Reads a figure that's given in kilobytes. No address space is larger than 2^57 bytes.
fn memory_field(text: [u8], name: Str) -> Int {
  count = field(text, name) else return 0
  if not 0 <= count <= 1 << 47 { fail io.error("/proc", :invalid) }
  count * 1024
}

fn field(text: [u8], name: Str) -> Int? { (try word_after(text, name)).to_int() }

fn word_after(text: [u8], name: Str) -> [u8]? {
  line = try text.split('\n').first_where(line => line.starts_with(name))
  line.words().get(1)
}
