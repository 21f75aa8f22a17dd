#!/usr/bin/env python3
"""Starts the built server on stores that earlier versions of it saved."""
import sys

sys.dont_write_bytecode = True
from harness import Server, now


def check_data_before_endings(server):
    """The program at commit f95fbe2 saved this store, before exams were ended.

    Maya has handed in two exams, and her tutor Tom fetched the first. He got the third's diagrams
    as her preparer, and she's in the middle of it, stopped by the last of Rita's 101 failures.
    """
    server.log_in("maya", "ada", "ivan", "rita", "tom")
    exams = server.call("ivan", "GET", "/exams")["items"]
    assert [exam["ended_at"] for exam in exams] == ["2027-01-09T14:36:12.785Z", None, None]
    first, second, third = ["/exams/" + exam["id"] for exam in exams]

    assert all(exam["leeway"] is None for exam in exams)
    for sitting in server.every_item("ada", "/students/maya/sittings"):
        readers = [window["person"] for window in sitting["windows"] if window["role"] == "reader"]
        assert sitting["leeway"] is None and sitting["grants"]["gap_seconds"] == 0
        assert sitting["memo"] is None
        assert readers == [sitting["grants"]["reader"]] == ["rita"]

    # She can keep her tutor, and her sitting goes on.
    grants = {"extra_time": {"written": 50}, "rest_seconds": 86400}
    server.call("ada", "PUT", "/students/maya/grants", dict(grants, reader="rita", tutor="tom"))
    server.call("tom", "GET", "/students/maya/notes", status=403)
    hers = third + "/sittings/maya"
    assert server.call("maya", "POST", hers + "/resume")["phase"] == "working"
    server.call("rita", "POST", hers + "/failures", status=409)
    assert server.call("ivan", "POST", hers + "/failures")["phase"] == "interrupted"
    server.call("maya", "POST", hers + "/hand-in")

    def notes_for(who):
        return [note["text"] for note in server.call(who, "GET", "/students/maya/notes")["items"]]

    written = ["during the first", "between", "during the second", "good luck", "after"]
    assert notes_for("maya") == written
    assert notes_for("tom") == [text for text in written if text != "during the second"]
    server.call("tom", "POST", first + "/questions")
    refused = server.call("tom", "POST", second + "/questions", status=403)
    assert refused["error"] == "outside_window"
    server.call("ivan", "POST", second + "/end")
    server.call("tom", "POST", second + "/questions")
    assert notes_for("tom") == written


def check_data_before_attendance(server):
    """The program at commit 22c8f61 saved this store, before sitting an exam counted as seeing it.

    Ben has handed in, and only his reader Rita fetched the paper. Maya has yet to sit it. She
    shares her notes with him, and he wrote in them as her tutor for a while. A second registrar has
    made the first a member, which then changed nothing.
    """
    server.log_in("maya", "ben", "ada", "ivan", "registrar", "second")
    exam = "/exams/" + server.call("ivan", "GET", "/exams")["items"][0]["id"]
    notes, grants, hers = "/students/maya/notes", "/students/maya/grants", exam + "/sittings/maya"
    assert server.call("ben", "GET", notes, status=403)["error"] == "saw_exam"
    refused = server.call("ada", "PUT", grants, {"tutor": "ben"}, 409)
    assert refused["error"] == "tutor_has_seen_exam"
    assert server.count("maya", notes) == 0

    server.call("ivan", "PUT", hers, {"starts_at": now()})
    server.call("maya", "POST", hers + "/begin")
    server.call("maya", "POST", hers + "/hand-in")
    server.call("ada", "PUT", grants, {"tutor": "ben"})
    assert server.count("ben", notes) == 1

    server.call("registrar", "GET", exam)
    server.call("second", "PUT", "/people/registrar/position", {"position": "member"}, 204)
    server.call("registrar", "GET", exam, status=404)


with Server("before_endings.tar.gz") as server:
    check_data_before_endings(server)
with Server("before_attendance.tar.gz") as server:
    check_data_before_attendance(server)
