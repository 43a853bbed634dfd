"""The scripts count minutes from START, and a request or a plan has them as times."""
from datetime import datetime, timedelta, timezone

START = datetime(2027, 1, 9, tzinfo=timezone(timedelta(hours=8)))


def stamp(minute):
    return (START + timedelta(minutes=minute)).isoformat()


def minute_of(text):
    return (datetime.fromisoformat(text) - START) // timedelta(minutes=1)
