type LockedClipboard {}

LockedClipboard is Clipboard {
  fn write(self, _: Str) -> Bool { false }
}

test "a copy that the browser refuses is reported" with Clipboard = LockedClipboard {} {
  expect copy_for_haulier([]) == ("The order wasn’t copied, because this browser refused.", :error)
}
