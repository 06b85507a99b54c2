// The routes for the photos of an outcrop, which are kept with its measurement.
import error
import json { Json }
import server/attachments
import server/http { Created, Reply, Request, Response, SignedIn }
import server/rules
import server/verbs { Verbs }
import ./access
import ./state { database, max_photos, Measurement, Photo }

const max_photo_bytes = 32 << 20

pub const quotas = attachments.Options { max_bytes_per_owner: 16 << 30 }

pub fn add_routes(edit router: http.Router<Text>) {
  router.with(http.Options { max_body: max_photo_bytes, stream_body: true }, group => {
    group.write_stream("POST /seasons/:season/measurements/:id/photos", attach)
  })

  router.stream("GET /seasons/:season/measurements/:id/photos/:photo_id", show)
  router.write("DELETE /seasons/:season/measurements/:id/photos/:photo_id", delete)
}

pub data PhotoView is Json { id: Text, media_type: Text, bytes: Int }

pub fn PhotoView.new(photo: Photo) -> PhotoView {
  PhotoView { id: photo.id, media_type: photo.media_type, bytes: photo.file.blob.size }
}

fn check_has_room(measurement: Measurement) {
  claim succeeds == (measurement.photos.size < 20)

  if measurement.photos.size >= max_photos {
    fail error.conflict("a measurement can have at most {max_photos} photos")
  }
}

fn attach(caller: SignedIn<Text>, edit out: http.Stream, request: Request, season: Str, id: Str) {
  attachments.receive_only(
    [:jpeg, :png, :webp],
    request,
    rules.caller(caller),
    database.upload_folder(),
    max_photo_bytes,
    edit out,
    database,
    // This runs before the body is read, so a refusal doesn't cost an upload over a camp's link.
    (state, tx) => {
      check_has_room(access.measurement_to_change(state, tx, season, id))
      tx.user_id
    },
    (state, tx, file, file_type) => {
      var measurement = access.measurement_to_change(state, tx, season, id)
      check_has_room(measurement)
      photo = Photo { id: tx.new_id(), media_type: file_type.media_type, file }
      measurement.photos.push(photo)
      state.measurements.put((season, id), measurement)
      Created(PhotoView(photo)).respond()
    },
  )
}

fn show(
  caller: SignedIn<Text>,
  edit out: http.Stream,
  request: Request,
  season: Str,
  id: Str,
  photo_id: Str,
) {
  photos =
    database.read(request, state => access.measurement_to_read(state, caller, season, id).photos)
  photo = error.found(photos.first_where(photo => photo.id == photo_id))
  attachments.show(request, database.upload_folder(), photo.file, photo.media_type, edit out)
}

fn delete(
  caller: SignedIn<Text>,
  request: Request,
  season: Str,
  id: Str,
  photo_id: Str,
) -> Response {
  database.write(request, caller, (state, tx) => {
    var measurement = access.measurement_to_change(state, tx, season, id)
    at = error.found(measurement.photos.find_where(photo => photo.id == photo_id))
    _ = measurement.photos.remove(at)
    state.measurements.put((season, id), measurement)
    http.empty(204)
  })
}
