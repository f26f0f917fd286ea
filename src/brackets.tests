test "a text is cut off if it ends with a dash in a bracket that's never closed" {
  expect is_cut_off(each("[-", "[!-", "*[0-", "*[0-9-", `[0\-`, "[a]*[0-", `\\[0-`, "[a/b-"))
  expect not is_cut_off(each("", "-", "[", "[0-9", "[0-9]-", `\[0-`, "[a-]", "[a-]-", "[[]-"))
}

test "a ] doesn't close a bracket if it's escaped, comes first, or ends a class" {
  start = each(`[a\]`, "[]", "[!]", "[^]", "[[:digit:]", "[[:xyz:]", "[[=é=]", "[[.].]")
  expect is_cut_off("{start}0-") and not is_cut_off("{start}]0-")
}

test "a ] closes a bracket unless it's escaped, comes first, or ends a class" {
  expect not is_cut_off(each(`[\\]0-`, `[-\\]0-`, "[a!]0-", "[:digit:]0-", "[[:A:]0-", "[[=ab=]0-"))
}

test "a text is cut off if fnmatch can miss the ] that closes its bracket, or stop at an earlier one" {
  expect is_cut_off(each(`[a-\\]0-`, "[a-[:digit:][]0-", "[[:z:][]0-"))
}

test "an equivalence class can hold any character that fnmatch reads as one" {
  expect is_cut_off(concat(["[[=", [0xf5, 0xa1, 0xb0, 0xa1], "=]0-"]))
}
