// Who may do what. A route for the office takes an `http.Staff`, which also admits the principal.

// Each role may do all that the ones before it may. Accounts are saved with the rank.
pub table Role | rank: Int {
  proctor      | 0
  office       | 1
  principal    | 2
}
