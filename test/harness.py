"""What the Python scripts share: they write the audit's files in their own folder, and run $PROGRAM."""
import csv
import os
import subprocess
from dataclasses import dataclass
from pathlib import Path

SHIPMENT_HEADER = "tracking,sent,service,postal_code,weight,length,width,height,surcharges"
BILL_HEADER = "invoice,date,kind,tracking,shipped,weight,zone,freight,discount,surcharges,fuel,credit"


def write(path, header, rows):
    """Each row is a list of cells."""
    Path(path).parent.mkdir(parents=True, exist_ok=True)
    with open(path, "w", newline="") as file:
        csv.writer(file).writerows([header.split(","), *rows])


@dataclass
class Audit:
    rows: list[dict]  # Those of the dispute list.
    summary: str
    seconds: float  # Of processor time.


def audit(*args):
    """Audits contract/ and shipments.csv with these bills and options, which has to succeed."""
    command = [os.environ["PROGRAM"], "--contract", "contract", "--shipments", "shipments.csv", *args]
    before = os.times().children_user
    run = subprocess.run(command, capture_output=True, encoding="utf-8-sig", timeout=120)
    seconds = os.times().children_user - before
    assert run.returncode == 0, run.stderr
    return Audit(list(csv.DictReader(run.stdout.splitlines())), run.stderr, seconds)
