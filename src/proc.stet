// Reads what /proc says of other processes.
import io

pub fn is_available() -> Bool {
  io.exists("/proc/self/stat") catch _ { false }
}

pub data Status { name: List<u8>, state: u8 }

pub type Unreadable {}

// Two of a process's states. One that's held is waiting in the kernel, and takes no signal.
pub const stopped: u8 = 'T'
pub const held: u8 = 'D'

pub fn is_stopped(pid: Int) -> Bool { status_of(pid).state == stopped }

// The file begins as in "123 (name) S", and the name may have any character.
pub fn status_of(pid: Int) -> Status {
  contents = io.read("/proc/{pid}/stat")
  (some(start), some(end)) = (contents.find('('), contents.find_last(')')) else fail Unreadable {}
  name = contents.slice(start + 1, end) else fail Unreadable {}
  Status { name, state: contents.get(end + 2) else fail Unreadable {} }
}

pub fn children_of(pid: Int) -> List<Int> {
  listed = io.read_text("/proc/{pid}/task/{pid}/children")
  listed.words().map(word => word.to_int() else fail Unreadable {})
}
