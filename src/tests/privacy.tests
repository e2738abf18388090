// One laptop can't get at another's backups.
import server/scenarios
import ./helpers/wire {
  add_file, back_up, begin, expect_refusal, expect_restore, list, need, send, sign_in, with_ids,
  with_server,
}

with scenarios

test "only its owner can restore a snapshot, and only once it's finished" {
  with_server(() => {
    snapshot = back_up("ann", "ann", ["red"], unknown: ["red"])
    expect_restore("ann", snapshot, ["red"])
    sign_in("bo", "bo")
    expect_refusal("bo", "RESTORE {each(snapshot, 99)}\n", "missing")

    upload = begin("uploader", "ann")
    expect_refusal("ann", "RESTORE {upload}\n", "unfinished")
  })
}

test "only its owner can see or delete a snapshot" {
  with_server(() => {
    _ = back_up("ann", "ann", ["red"], unknown: ["red"])
    sign_in("bo", "bo")
    expect list("bo") == (3, [])
    expect_refusal("bo", "DELETE 1\n", "missing")
    expect_restore("ann", 1, ["red"])
  })
}

test "no reply says whether someone else's backup exists, is finished or is being deleted" {
  with_server(() => {
    // Bo is told the total that's stored, so in each case that ends up the same.
    _ = back_up("bo", "bo", ["red"], unknown: ["red"])
    stage = each("absent", "uploading", "finished", "deleted")
    if stage != "absent" {
      _ = begin("ann", "ann")
      expect send("ann", add_file(each("diary", "plans"), [])) == need([])
      if stage != "uploading" { expect send("ann", "FINISH\n") == "OK\n" }
      if stage == "deleted" { expect send("ann", "DELETE 2\n") == "OK 0\n" }
    }

    for request in [
      "RESTORE 2\n",
      "DELETE 2\n",
      "FILES 2 0\n",
      "FILES 2 1\nONLY diary\n",
      "PICK 2 0\n",
      "PICK 2 1\nEXCEPT diary\n",
    ] {
      sign_in(request, "bo")
      expect_refusal(request, request, "missing")
    }

    expect send("bo", "VERSIONS\ndiary\n") == "OK 0\n"
    for word in ["CLEAR", "FREES"] { expect send("bo", with_ids(word, [1, 2])) == "ABSENT 2\n" }
    expect list("bo") == (3, ["1 snapshot 3 3"])
  })
}
