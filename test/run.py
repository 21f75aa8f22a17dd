#!/usr/bin/env python3
"""Checks the built server with real sockets, files and time, and with the largest inputs.

Each check starts on a new server, with just the people of `open_campus`.
"""
import sys
import time
from datetime import timedelta

sys.dont_write_bytecode = True
from harness import PASSWORD, Server, moment, now

DAY = 86400
MOST_SECTIONS = 100
MOST_UNFINISHED = 200
MOST_NOTES = 10_000
LARGEST_PAGE = 200
LONGEST_TEXT = 20_000
NOTES = "/students/maya/notes"


def grant(server, status=200, **grants):
    """Replaces all of Maya's grants."""
    return server.call("ada", "PUT", "/students/maya/grants", grants, status)


def grant_extra_time(server, percent):
    """She also gets the most rest, with Rita as her reader and Tom as her tutor."""
    grant(server, extra_time={"written": percent}, rest_seconds=DAY, reader="rita", tutor="tom")


def enter_exam(server, seconds, section_count=1, question="Explain a buffer."):
    """Enters an exam that starts now, enrolls Maya, and returns the paths of both."""
    section = {"kind": "written", "seconds": seconds, "questions": [question]}
    body = {"title": "Chemistry", "starts_at": now(), "sections": [section] * section_count}
    exam = "/exams/" + server.call("ivan", "POST", "/exams", body, 201)["id"]
    server.call("ivan", "PUT", exam + "/sittings/maya", status=201)
    return exam, exam + "/sittings/maya"


def sit_an_exam(server):
    _, hers = enter_exam(server, 3600)
    server.call("maya", "POST", hers + "/begin")
    server.call("maya", "POST", hers + "/hand-in")


def use_up_stops(server, hers):
    """Takes every break and failure that a sitting may have. Rita has to be its reader."""
    quotas = [("maya", "/break", 200), ("rita", "/failures", 100), ("ivan", "/failures", 100)]
    for who, step, quota in quotas:
        for _ in range(quota):
            server.call(who, "POST", hers + step)
            server.call("maya", "POST", hers + "/resume")
        server.call(who, "POST", hers + step, status=409)
    server.call("ada", "POST", hers + "/failures", status=409)


def check_a_sitting(server):
    """Her break outlasts a kill, and her deadline moves by exactly its length."""
    grant_extra_time(server, 100)
    exam, hers = enter_exam(server, 3)
    server.call("maya", "POST", hers + "/begin")
    server.call("maya", "POST", hers + "/break")
    server.kill_and_restart()

    server.call("maya", "POST", exam + "/questions", status=403)
    sitting = server.call("maya", "POST", hers + "/resume")
    rested = moment(sitting["stops"][0]["until"]) - moment(sitting["stops"][0]["from"])
    worked = moment(sitting["deadline"]) - moment(sitting["began_at"]) - rested
    assert worked == timedelta(seconds=6)

    time.sleep(sitting["seconds_left"] + 0.1)
    server.call("maya", "POST", exam + "/questions", status=403)
    server.call("tom", "POST", exam + "/questions", status=403)
    assert server.call("ivan", "POST", hers + "/close")["deadline"] == sitting["deadline"]
    server.call("tom", "POST", exam + "/questions", status=403)
    server.call("ivan", "POST", exam + "/end")
    assert len(server.call("tom", "POST", exam + "/questions")["sections"]) == 1


def check_a_new_password(server):
    """It's as long as signing up allows, and a restart doesn't bring back the first one."""
    longest = "\U0001F511" * 1_024  # 4,096 bytes
    body = {"old_password": PASSWORD, "new_password": longest}
    server.call(None, "POST", "/join", {"name": "ann", "password": longest + "!"}, 400)
    server.call("registrar", "POST", "/password", dict(body, new_password=longest + "!"), 400)
    changed = server.call("registrar", "POST", "/password", body)
    server.kill_and_restart()

    server.call("registrar", "GET", "/me", status=401)
    server.call(None, "POST", "/login", {"name": "registrar", "password": PASSWORD}, 401)
    server.call(None, "POST", "/login", {"name": "registrar", "password": longest})
    server.tokens["registrar"] = changed["token"]
    server.call("registrar", "GET", "/exams")


def check_the_largest(server):
    """The longest exam, with the most stops, colliding with as many others as she may have."""
    grant_extra_time(server, 1000)
    sit_an_exam(server)  # so that her lists are longer than a page
    exam, hers = enter_exam(server, DAY, MOST_SECTIONS, "q" * 10_000)
    others = [enter_exam(server, DAY, MOST_SECTIONS) for _ in range(MOST_UNFINISHED - 1)]
    sitting = server.call("maya", "POST", hers + "/begin")
    assert sitting["working_seconds"] == MOST_SECTIONS * DAY * 11
    assert len(sitting["collisions"]) == len(others)
    assert len(server.call("rita", "POST", exam + "/questions")["sections"]) == MOST_SECTIONS
    assert server.count("ada", "/collisions") == MOST_UNFINISHED

    use_up_stops(server, hers)
    assert server.count("ada", "/students/maya/sittings") == MOST_UNFINISHED + 1
    assert server.count("tom", "/students/maya/windows") == MOST_UNFINISHED + 1
    assert server.count("registrar", "/exams") == MOST_UNFINISHED + 1
    server.call("ada", "PUT", "/students/maya/reasons", {"text": "r" * LONGEST_TEXT}, 204)


def check_the_most_notes(server):
    """She fills her notes while she's in the middle of as many exams as she may have."""
    grant_extra_time(server, 1000)
    under_way = [enter_exam(server, DAY, MOST_SECTIONS) for _ in range(MOST_UNFINISHED)]
    by_tom = LARGEST_PAGE
    for _ in range(by_tom):
        server.call("tom", "POST", NOTES, {"text": "n" * LONGEST_TEXT}, 201)
    assert server.count("maya", NOTES) == by_tom

    # A failure stops each clock, so that she can begin the next.
    for _, hers in under_way:
        server.call("maya", "POST", hers + "/begin")
        server.call("rita", "POST", hers + "/failures")

    # A new reader sees all of them at once.
    grant(server, reader="sam", tutor="tom")
    assert grant(server, 409, tutor="sam")["error"] == "tutor_has_seen_exam"
    for _ in range(MOST_NOTES - by_tom):
        server.call("maya", "POST", NOTES, {"text": "n"}, 201)

    for exam, hers in under_way:
        if exam in (under_way[0][0], under_way[-1][0]):
            assert server.count("tom", NOTES) == by_tom
        server.call("maya", "POST", hers + "/hand-in")
        server.call("ivan", "POST", exam + "/end")
    assert server.count("tom", NOTES) == MOST_NOTES


def check_the_most_gaps(server):
    """The longest gap runs from over a page of exams, and she has a full calendar ahead."""
    # With Rita, she runs out of time in one exam and has the most stops in another.
    grant_extra_time(server, 0)
    _, hers = enter_exam(server, 1)
    time.sleep(server.call("maya", "POST", hers + "/begin")["seconds_left"] + 0.1)
    server.call("ivan", "POST", hers + "/close")
    _, hers = enter_exam(server, DAY, MOST_SECTIONS)
    server.call("maya", "POST", hers + "/begin")
    use_up_stops(server, hers)
    server.call("maya", "POST", hers + "/hand-in")

    grant(server, reader="sam")
    for _ in range(LARGEST_PAGE):
        sit_an_exam(server)

    grant(server, gap_seconds=DAY, reader="tom")
    sat = server.every_item("ada", "/students/maya/sittings")
    readers = [sitting["windows"][1]["person"] for sitting in sat]
    assert readers == ["rita", "rita"] + ["sam"] * LARGEST_PAGE

    ahead = [enter_exam(server, 3600) for _ in range(MOST_UNFINISHED)]
    listed = server.every_item("ada", "/collisions")
    all_others = len(sat) + len(ahead) - 1
    assert [len(sitting["collisions"]) for sitting in listed] == [all_others] * len(ahead)

    for _, hers in ahead[1:]:
        server.call("ivan", "PUT", hers, {"starts_at": "8000-01-01T00:00:00Z"})
    exam, hers = ahead[0]
    any_time = {"from": "2000-01-01T00:00:00Z", "until": "8000-01-01T00:00:00Z"}
    server.call("ivan", "PUT", exam + "/leeway", any_time)
    booked = server.call("ada", "POST", hers + "/book", {"periods": [any_time]})
    gap_ends = max(moment(sitting["finished_at"]) for sitting in sat) + timedelta(days=1)
    assert timedelta(0) <= moment(booked["starts_at"]) - gap_ends < timedelta(seconds=1)


for check in [
    check_a_sitting,
    check_a_new_password,
    check_the_largest,
    check_the_most_notes,
    check_the_most_gaps,
]:
    with Server() as server:
        server.open_campus()
        check(server)
