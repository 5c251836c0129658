import server/jobs { Queue }
import server/saved_state
import ./notices { Notice }

test "the jobs of an earlier release are put in line by their entries, and only the first is left" {
  var tx = saved_state.fake_tx("", Moment.epoch(), 0), db = State {}
  for entry_id in ["3", "1", "2"] {
    Notices {}.add(edit tx, "ann", Notice { entry_id, to_id: "ann" })
  }

  line_up(edit db, edit tx, "ann")
  expect db.unsent.all().keys().map(((_, entry_id)) => entry_id) == ["1", "2", "3"]
  expect (Notices {}).count_for(tx, "ann") == 1
  expect (Notices {}).first_for(tx, "ann")?.value.entry_id == "1"
}
