import error
import ./samples

// Returns the field that's refused once the sample layout has been edited, or "" if none is.
fn refused_field(make_edit: fn(edit Layout)) -> Text {
  var layout = samples.layout()
  make_edit(edit layout)
  layout.validate() catch e { return error.field_of(e) }
  ""
}

test "a layout's mistakes are named" {
  expect refused_field(_ => {}) == ""
  expect refused_field(layout => layout.places[2].id = "first") == "places[2].id"
  expect refused_field(layout => layout.lanes[1].from = "moon") == "lanes[1].from"
  expect refused_field(layout => layout.lanes[1].to = "moon") == "lanes[1].to"
  expect refused_field(layout => layout.lanes[1].to = "first") == "lanes[1].to"
  expect refused_field(layout => layout.lanes[2].to = "north") == "lanes[2]"
}

test "every place has to be reachable from every other" {
  expect refused_field(layout => layout.lanes[2].to = "last") == "places[3]"
  expect refused_field(layout => layout.lanes[7].to = "last") == "places[1]"
}

test "a container's mistakes are named" {
  expect refused_field(layout => layout.containers[1].id = "metal") == "containers[1].id"
  expect refused_field(layout => layout.containers[1].place = "moon") == "containers[1].place"
  expect refused_field(layout => layout.containers[1].materials = []) == "containers[1].materials"
  expect refused_field(layout => layout.containers[2].is_compactor = true) == "containers[2]"
}
