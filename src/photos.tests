import codec
import tasks
import server/scenarios { becomes_true, count_files_containing }
import ./course { attach_photo, jpeg, measure, rows_in, start_season, student, with_season }

test "a photo is kept with its measurement, even through a correction" with scenarios {
  with_season((leader, spring) => {
    (ann, bo) = (student(leader, spring, "ann"), student(leader, spring, "bo"))
    quarry = measure(ann, spring, "Mill Quarry")
    photo_id = attach_photo(ann, quarry, "hammer for scale").text_at("id")
    expect ann.put(quarry, course.reading("Mill Quarry", 0, 0, "40", 10)).status() == 200

    expect bo.get(quarry).text_at("photos.0.id") == photo_id
    shown = bo.get("{quarry}/photos/{photo_id}")
    expect shown.bytes() == jpeg("hammer for scale")
      and shown.header("content-type") == "image/jpeg"
  })
}

test "photos have the same permissions as their measurement, and must be pictures" with scenarios {
  with_season((leader, spring) => {
    (ann, bo) = (student(leader, spring, "ann"), student(leader, spring, "bo"))
    cy = student(leader, start_season(leader, "Autumn"), "cy")
    quarry = measure(ann, spring, "Mill Quarry")
    photo = "{quarry}/photos/{attach_photo(ann, quarry, "face").text_at("id")}"

    expect attach_photo(bo, quarry, "lunch").status() == 403 and bo.delete(photo).status() == 403
    expect attach_photo(cy, quarry, "lunch").status() == 404 and cy.get(photo).status() == 404
    expect ann.post("{quarry}/photos", "<script>alert(1)</script>", :text).status() == 415
    heic = concat([[0, 0, 0, 24], "ftypheic", [0, 0, 0, 0], "mif1heic"])
    expect ann.call_with_bytes("POST", "{quarry}/photos", heic).status() == 415
    expect ann.get(quarry).int_at("photos.size") == 1
  })
}

test "a photo's type goes by its first bytes alone" with scenarios {
  with_season((leader, spring) => {
    quarry = measure(leader, spring, "Mill Quarry", 412_500, 5_631_230)
    sender = leader.with_header("content-type", "application/octet-stream")
    for (hex, media_type, size) in [
      ("89504e470d0a1a0a", "image/png", 8),
      ("52494646040000005745425056503820", "image/webp", 16),
      ("ffd8ff", "image/jpeg", 3),
    ] {
      bytes = codec.from_hex(hex) else panic("{hex} isn't hex")
      saved = sender.call_with_bytes("POST", "{quarry}/photos", bytes)
      expect saved.status() == 201
      expect saved.text_at("media_type") == media_type and saved.int_at("bytes") == size

      shown = leader.get("{quarry}/photos/{saved.text_at("id")}")
      expect shown.bytes() == bytes and shown.header("content-type") == media_type
    }

    expect sender.call_with_bytes("POST", "{quarry}/photos", "GIF89a").status() == 415
    sheet = rows_in(leader.get("{spring}/notebook.csv"))
    expect sheet.map(row => row[9]) == ["photos", "3"]
  })
}

test "a photo's file is deleted with it, or with its measurement" with scenarios {
  with_season((leader, spring) => {
    quarry = measure(leader, spring, "Mill Quarry")
    blurred = "{quarry}/photos/{attach_photo(leader, quarry, "blurred").text_at("id")}"
    _ = attach_photo(leader, quarry, "in focus")

    expect leader.delete(blurred).status() == 204
    expect leader.get(blurred).status() == 404 and leader.delete(blurred).status() == 404
    expect becomes_true(1m, () => count_files_containing("blurred") == 0)
    expect count_files_containing("in focus") == 1

    expect leader.delete(quarry).status() == 204
    expect becomes_true(1m, () => count_files_containing("in focus") == 0)
  })
}

test "of two uploads at once, only one takes the last place" with scenarios {
  set_time_limit(2m)
  with_season((leader, spring) => {
    quarry = measure(leader, spring, "Mill Quarry")
    for i in 0..19 { expect attach_photo(leader, quarry, "{i}").status() == 201 }
    statuses = simulate(
      only: [],
      () => tasks.map_index(2, i => attach_photo(leader, quarry, "last {i}").status()),
    )
    expect statuses.sorted() == [201, 409] and leader.get(quarry).int_at("photos.size") == 20
  })
}
