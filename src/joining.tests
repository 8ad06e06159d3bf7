// Who gets into a seat, and with which codes.
import server/scenarios { anonymous }
import ./scenes { Council, is_refused, join, set_up_council, try_log_in, with_server }

with scenarios

test "the clerk can't take over a seat with a new invitation's code" {
  with_server(() => {
    Council { clerk, members: [ann, bo, _, _, _], hall, .. } = set_up_council()
    code = clerk.post("/councilors/{bo.id}/invitation", "").text_at("code")
    expect is_refused(join("bo", code), 403, "bad_code") and try_log_in("bo").status() == 401
    expect anonymous().get("/council").text_at("councilors.1.standing") == "invited"
    expect is_refused(ann.write([bo], [hall], "Sell it."), 400, "unreachable")
  })
}
