test "a refusal's code is its name, but a correction that doesn't fit gets has_bookings" (
  refusal: Refusal,
) {
  is_misfit = refusal is :dusk_too_early(_) | :too_few_boats(_)
  expect to_error(refusal).client_code() == if is_misfit { "has_bookings" } else { "{refusal}" }
}
