#!/usr/bin/env python3
# Starts the built server on a small store that commit 33155d1 saved, before piles had a reading on
# the ground. Ann and Bo joined it by themselves. Her 400 kg of scraps and his 300 kg of chips were
# accepted together for North, and the scraps were weighed in.
import pathlib, tempfile, zipfile
from client import Client, running

with tempfile.TemporaryDirectory() as data:
    zipfile.ZipFile(pathlib.Path(__file__).parent / "data/joined_by_themselves.zip").extractall(data)
    with running(DATA=data, DATA_THERE="1"):
        for name in ["ann", "bo"]:
            hauler = Client()
            hauler.call("account/sign_in", email=f"{name}@example.com", password="a-long-password")
            [north] = hauler.call("piles/list")
            assert north["held"] == {"kg": 700, "water": 38_000}, north
            assert north["ground"] == {"kg": 400, "water": 32_000}, north

            # The server draws the first screen.
            yard = hauler.get("/")
            assert "Too wet on the ground" in yard and "400 kg at 80.0%" in yard
