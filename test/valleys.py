"""The one way that the scripts here describe a valley, run the built program on it and time that."""
import csv
import dataclasses
import io
import json
import os
import pathlib
import resource
import subprocess

EXAMPLE = pathlib.Path(__file__).parent / "../example"


@dataclasses.dataclass
class Home:
    """A row of homes.csv."""
    column: int
    row: int
    district: str = "A"
    households: int = 1
    residents: int = 4
    stove: str = "ger stove"
    firing: str = "workers"
    heat_kw: int = 4
    hookups: str = ""
    promised: str = ""


@dataclasses.dataclass
class Hour:
    """A row of weather.csv. By default, it has a light west wind."""
    date: str = "2027-01-01"
    hour: int = 0
    lid_m: int = 100
    wind_from_deg: float = 270
    wind_m_s: float = 1
    upper_wind_from_deg: float = None
    upper_wind_m_s: float = None


@dataclasses.dataclass
class Answer:
    """What the program printed, and the processor time that it took."""
    text: str
    seconds: float

    def rows(self):
        """The table, if it was asked for with --csv."""
        return list(csv.DictReader(io.StringIO(self.text)))


class Valley:
    """Starts with the example's valley.json, as `setup`, and its weather, but with no homes."""

    def __init__(self):
        self.setup = json.loads((EXAMPLE / "valley.json").read_text())
        self.homes = []
        with open(EXAMPLE / "weather.csv", newline="") as file:
            self.weather = [Hour(**row) for row in csv.DictReader(file)]

    def add_stove(self, name, smoke_g_per_hour, heat_kw=8, draws_kw=None):
        """The stove needs each hookup that it draws on."""
        draws_kw = draws_kw or {}
        self.setup["stoves"][name] = dict(
            heat_kw=heat_kw, smoke_g_per_hour=smoke_g_per_hour, needs=list(draws_kw), draws_kw=draws_kw
        )

    def add_upgrade(self, name, replaces, cost, **stove):
        """The upgrade replaces one stove by a new one, which has the upgrade's name."""
        self.add_stove(name, **stove)
        self.setup["upgrades"][name] = dict(replaces=[replaces], stove=name, cost=cost)

    def run(self, command, *options):
        """Writes the valley as it now is into the working folder, and runs the command on it."""
        pathlib.Path("valley.json").write_text(json.dumps(self.setup))
        write_rows("homes.csv", self.homes)
        write_rows("weather.csv", self.weather)

        before = resource.getrusage(resource.RUSAGE_CHILDREN).ru_utime
        text = subprocess.check_output([os.environ["PROGRAM"], command, ".", *options], encoding="utf-8")
        seconds = resource.getrusage(resource.RUSAGE_CHILDREN).ru_utime - before
        print(command, *options, f"took {seconds:.1f} s")
        return Answer(text, seconds)

    def plan(self, budget, by="district"):
        """Asks for a plan as CSV."""
        return self.run("plan", "--budget", str(budget), "--by", by, "--csv")


def city():
    """A valley of 80 by 40 cells of 500 m."""
    valley = Valley()
    valley.setup["grid"].update(columns=80, rows=40, cell_m=500)
    return valley


def place_in_city(rng):
    """A column and a row, away from the city's edges."""
    return rng.randint(10, 70), rng.randint(5, 35)


def write_rows(name, rows):
    with open(name, "w", newline="") as file:
        writer = csv.writer(file)
        writer.writerow(vars(rows[0]))
        writer.writerows(vars(row).values() for row in rows)
