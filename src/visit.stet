// One resident's trip to the yard. It holds only what she has told us. What she should do next is
// worked out afresh at each request, so it's never out of date.
import error
import ./item { Item }
import ./names { Labels }

pub const max_items = 50

pub data Visit {
  started_at: Moment,
  tools: Labels,
  items: Map<Int, Item> = Map(),  // by number
  last_number: Int = 0,  // Numbers aren't reused, so a late request can't hit another item.
}

// Returns the item's number.
pub fn Visit.add_item(edit self, take item: Item) -> Int {
  if @items.size >= max_items {
    fail error.conflict("a load has at most {max_items} items", code: "load_full")
  }

  @last_number += 1
  @items[@last_number] = item
  @last_number
}

pub fn Visit.remove_item(edit self, number: Int) {
  if (@items.get(number) else fail no_such_item()).has_drops() {
    fail error.conflict("some of that item has been dropped", code: "already_dropped")
  }

  @items.retain((other, _) => other != number)
}

pub fn Visit.edit_item(edit self, number: Int, change: fn(edit Item) fails error.Error) {
  edit item = @items.get(number) else fail no_such_item()
  change(edit item)
}

fn no_such_item() -> error.Error { error.not_found("no such item") }
