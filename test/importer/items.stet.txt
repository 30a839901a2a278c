// The items that the strict programs share. One can't be copied and the other borrows, unlike the
// types in the package's own proofs.

pub unique type Ticket { pub ms: Int }
pub data Line { text: Str }
