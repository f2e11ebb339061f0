test "the first copy can go without a number" {
  pattern = Pattern("<base> copy", "<base> copy <n>")
  expect pattern.first_number == 1
  expect pattern.marker(1) == Marker { after: " copy" }
  expect pattern.marker(12) == Marker { after: " copy 12" }
}

test "a numbered pattern starts at 2, unless it's told to start at 1" {
  expect Pattern.numbered("<base> <n>").first_number == 2
  pattern = Pattern.numbered("<base> (<n>)", first_number: 1)
  expect pattern.marker(pattern.first_number) == Marker { after: " (1)" }
}

test "a marker can come before the base, or around it" {
  expect Pattern.numbered("Copy (<n>) of <base>").marker(3) == Marker { before: "Copy (3) of " }
  expect Pattern.numbered("[<base>] <n>").marker(3) == Marker { before: "[", after: "] 3" }
}

test "a template needs one base" {
  template = each("copy <n>", "<base> <base> <n>")
  expect Pattern.numbered(template) fails BadTemplate { fault: :needs_one_base, .. }
}

test "a numbered template needs one number" {
  template = each("", "<base> copy", "<n> <base> <n>")
  expect Pattern.numbered(template) fails BadTemplate { fault: :needs_one_number, .. }
}

test "a number can't run into the base or another digit" {
  template = each("<base><n>", "<n><base>", "<base> 0<n>", "<base> <n>0")
  expect Pattern.numbered(template) fails BadTemplate { fault: :number_runs_into, .. }
}

test "the first copy's template has a marker and no number" {
  expect Pattern("<base>", "<base> <n>") fails BadTemplate { fault: :no_marker, .. }
  expect Pattern("<base> <n>", "<base> <n>") fails BadTemplate { fault: :number_in_first, .. }
}

expect "{BadTemplate { template: "x", fault: :needs_one_base }}"
  == `the template "x" needs exactly one <base>`
