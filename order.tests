test "every order has each mentioned option once" (pairs: List<(u8, u8)>) {
  parts = pairs.map(((a, b)) => Formula.any_of([:equals(a % 8, 0), :equals(b % 8, 1)]))
  mentioned = List<Size>
    .filled_by(8, option => option)
    .filter(option => pairs.any(((a, b)) => a % 8 == option or b % 8 == option))

  for order in candidate_orders(:all_of(parts), 8) { expect order.sorted() == mentioned }
}
