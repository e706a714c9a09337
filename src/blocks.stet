// The vineyard's blocks. A block's grape and slope choose the rate for its bins, so they never
// change.
import error
import json { Json }
import sql { Row }
import unicode
import server/db { Page, Tx }
import server/http { Created, SignedIn }
import server/owned
import server/row_ids { Id }
import server/verbs { Verbs }
import ./access { Blocks, Caller, Manager }
import ./names { Name }
import ./waiting

pub fn add_routes(edit router: http.Router<Caller>) {
  router.read("GET /blocks", list_blocks)
  router.change("POST /blocks", add_block)
  router.change("DELETE /blocks/:id", remove_block)
}

pub type Slope = flat | gentle | steep
pub Slope is Json
pub Slope is Row

// A grape is stored in this form, so that a rate for "Carménère" is found for "CARMÉNÈRE" too.
pub fn grape_key(grape: Str) -> Text { unicode.name_key(grape) }

data NewBlock is Json { name: Name, grape: Name, slope: Slope }
pub data Block is Json, Row { id: Id<Blocks>, name: Text, grape: Text, slope: Slope }

fn list_blocks(_: SignedIn<Caller>, paging: owned.Wanted<500>) -> Page<Block> {
  db.page<Block>(access.blocks(), "id", paging.page())
}

fn add_block(manager: Manager, edit tx: Tx, new: NewBlock) -> Created<Block> {
  blocks = access.editable_blocks(manager, waiting.for_closing(edit tx))
  added = tx.execute_one<Block>("""
    insert into {blocks} (name, grape, slope)
    values ({new.name}, {grape_key(new.grape)}, {new.slope})
    on conflict (name) do nothing returning *
    """)
  Created(added else fail error.conflict("another block has that name", code: "name_taken"))
}

// This is for a block that was entered wrongly. Once anyone has worked on it, a foreign key
// refuses.
fn remove_block(manager: Manager, edit tx: Tx, id: Int) {
  blocks = access.editable_blocks(manager, waiting.for_closing(edit tx))
  tx.must_change("delete from {blocks} where id = {id}")
}

pub fn named_in_request(edit tx: Tx, block_id: Int) -> Block {
  error.check_field("block_id", tx.find<Block>(access.blocks(), block_id), "isn't a block")
}
