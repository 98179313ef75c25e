test "a refusal's code is its name, but a correction that the bookings rule out gets has_bookings" (
  refusal: Refusal,
) {
  is_ruled_out = refusal is :fixed_setting_changed | :dusk_too_early(_) | :too_few_boats(_)
  expect to_error(refusal).client_code() == if is_ruled_out { "has_bookings" } else { "{refusal}" }
}
