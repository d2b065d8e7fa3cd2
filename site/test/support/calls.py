"""Sample calls, and saving them. The keys and the format are spelled out apart from the page's."""
import json


def call(name, confidence):
    return {"call": name, "confidence": confidence}


# In queue 1 these give every kind of day, and confidence that's too high and too low.
SAILED = {1: 80, 3: 60, 10: 60, 14: 60}
CALLS = [call("sail", SAILED[number]) if number in SAILED else call("stay", 50)
         for number in range(1, 15)]


def save_queues(browser, queues):
    """`queues` has the calls for each queue's number. They're played with the buoy."""
    save_logbook(browser, "stet-account/:unsent/logbook-with-buoy", queues)


def save_old_queues(browser, queues):
    """Saves them where the very first version did, which gives them the old rules."""
    save_logbook(browser, "logbook", queues)


def save_logbook(browser, key, queues):
    browser.visit("/")
    browser.wait_for("main")
    logbook = json.dumps({"queues": list(queues.items())})
    browser.evaluate(f"localStorage.setItem({key!r}, {logbook!r})")
