// Lets a write of a measurement be repeated with its key, however long its notes are.
//
// The store keeps each write's reply in memory for its repeats, but drops a long one if memory is
// half full. Notes are what make a reply long, and a repeat has to send the same ones again. So the
// notes that a request sent are left out of the reply that's kept, and put back as it goes out.
import json
import server/http { Request, Response, SignedIn }
import server/saved_state { Edit }
import ./measurements { MeasurementView }
import ./state { database, Notes, State }

// Makes the change, and replies with the measurement that it returns. That must have `sent_notes`,
// if there are any.
pub fn write(
  request: Request,
  caller: SignedIn<Text>,
  status: http.Success,
  sent_notes: Notes?,
  change: Edit<State, MeasurementView>,
) -> Response {
  kept = database.write(request, caller, (state, tx) => {
    var shown = change(edit state, edit tx)
    if sent_notes is not none { shown.notes = "" }
    http.json_of(status, shown)
  })

  // A reply is kept for 30 days, so a field that's added to MeasurementView needs a default.
  notes = sent_notes else return kept
  body = kept.bytes()?.utf8() else panic("a kept reply is text")
  var whole = json.try_decode<MeasurementView>(body) else panic("a kept reply is a measurement")
  whole.notes = notes
  reply = http.json_of(status, whole)
  if kept.is_repeat { reply.as_repeat() } else { reply }
}
