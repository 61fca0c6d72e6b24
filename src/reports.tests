test "the log only quotes an image's name if it has 64 characters, and never its revision" {
  size = each(1, 62, 63, 64)
  name = "x".repeat(size)
  shown = if size == 64 { "\"{name}\"" } else { copy name }
  build = Build { image: name, revision: 12 }
  expect retry_log_line(build, 3).unquoted() == "retry image={shown}/12 machines=3"
  expect skipped_pin_log_line("p", SkippedPin { build, reason: :failing }).unquoted()
    == "pin_skipped machine=p image={shown}/12 reason=failing"
}
