// Lets a write of a measurement be repeated with its key, however long its notes are.
//
// The store keeps each write's reply in memory for its repeats, but drops a long one if memory is
// half full. Notes are what make a reply long, and a repeat has to send the same ones again. So the
// notes that a request sent are left out of the reply that's kept, and put back as it goes out.
import json
import server/http { Request, Response, SignedIn }
import server/saved_state { Edit }
import ./measurements { MeasurementView }
import ./state { database, Notes, State }

// Makes the change, and replies with the measurement that it returns. That must have `sent_notes`,
// if there are any.
pub fn write(
  request: Request,
  caller: SignedIn<Text>,
  status: http.Success,
  sent_notes: Notes?,
  change: Edit<State, MeasurementView>,
) -> Response {
  kept = database.write(request, caller, (state, tx) => {
    var shown = change(edit state, edit tx)
    if sent_notes is not none { shown.notes = "" }
    http.json_of(status, shown)
  })

  if sent_notes is some(notes) { put_notes_back(kept, notes) } else { kept }
}

// The reply may have been kept by an earlier release, so it isn't read as today's MeasurementView.
fn put_notes_back(kept: Response, notes: Notes) -> Response {
  body = kept.bytes()?.utf8() else panic("a measurement's reply is text")
  var shown = json.Tree.read_json(body) else panic("a measurement's reply is JSON")
  _ = shown.put("notes", :text(notes))
  whole = http.json(kept.status, shown.json())
  if kept.is_repeat { whole.as_repeat() } else { whole }
}
