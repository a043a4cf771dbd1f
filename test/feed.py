"""Writes a feed into the folder `feed`, for the scripts in this folder."""
import os

CALENDAR_HEADER = (
    "service_id,monday,tuesday,wednesday,thursday,friday,saturday,sunday,start_date,end_date"
)


def write(name, header, rows):
    os.makedirs("feed", exist_ok=True)
    with open(os.path.join("feed", name), "w") as file:
        file.write(header + "\n")
        file.writelines(row + "\n" for row in rows)


def clock(seconds):
    return f"{seconds // 3600}:{seconds // 60 % 60:02}:{seconds % 60:02}"
