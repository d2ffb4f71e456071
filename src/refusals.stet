// Why a statement about a tenant's move is refused, and the words that say so.
import ./stores { Name, StoreClosed, StoreError }

pub type Refusal =
  | already_there
  | unfinished_move
  | no_move
  | has_switched
  | has_not_switched
  | source_in_use
  | source_disagrees
  | source_lost(cause: StoreError)  // Its store has gone away, or its files were damaged.
  | store_closed(StoreClosed)
  | unusable_copy(store: Name)  // Nobody can tell what it was for, so it has to be cleared.

pub Refusal is Shown {
  fn text(self) -> Text {
    match self {
      :already_there => "it's already in that store"
      :unfinished_move => "its last move has to be cleared or canceled first"
      :no_move => "no move is under way"
      :has_switched => "the move has already switched"
      :has_not_switched => "the move hasn't switched yet"
      :source_in_use => "old transactions are still running at the source"
      :source_disagrees => "the source's records don't agree with the owner's"
      :source_lost(cause) => "the copy in {cause.store} can't be read back"
      :store_closed(closed) => "{closed}"
      :unusable_copy(store) => "the copy in {store} is unusable"
    }
  }
}
