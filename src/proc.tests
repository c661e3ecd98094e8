import system { FakeDisk }

with Fs, Disk, FileInfo, FileControl = FakeDisk.new()

test "a process's state is found whatever its name is" {
  name: Text = each("prober", "", "a) T (b", "two\nlines")
  Fs.files["/proc/7/stat"] = copy "7 ({name}) D 1 7".bytes
  expect status_of(7) == Status { name: name.bytes, state: held }
}

test "a file that can't be understood spoils one look, and doesn't end the lookout" {
  Fs.files["/proc/7/stat"] = copy each("", "7 (prober", "7 (prober)", "7 )(").bytes
  expect status_of(7) fails Unreadable {}
  Fs.files["/proc/7/task/7/children"] = copy "8 x".bytes
  expect children_of(7) fails Unreadable {}
}
