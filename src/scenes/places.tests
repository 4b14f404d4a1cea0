// Adding places, and amending them.
import bytes
import server/scenarios { read_file_bytes, run_command, write_file }
import ../ledger { Ledger, Name, Site }
import ../samples { place_header }
import ./commands { expect_refused, output_of, summary }
import ./ledgers { with_oslo }

const contradiction = "an earlier row of this run gives this place another station or zone"

data Listing { is_oslo: Bool, is_moved: Bool, is_in_utc: Bool, is_in_second_file: Bool }

type Listings = List<Listing> where it.size <= 4

fn Listing.name(self) -> Name {
  if @is_oslo { "Oslo" } else { "Bergen" }
}

fn Listing.site(self) -> Site {
  Site {
    station: if @is_moved { "ENFB" } else { "ENGM" },
    zone_name: if @is_in_utc { "UTC" } else { "Europe/Oslo" },
  }
}

fn places_file(listings: [Listing]) -> Text {
  rows = listings.map(row => "{row.name()},{row.site().station},{row.site().zone_name}\n")
  "{place_header}{rows.join("")}"
}

fn saved_sites() -> Map<Name, Site> {
  saved = read_file_bytes("ledger") else panic("it was saved")
  kept = bytes.try_decode<Ledger>(saved[..saved.size - 4]) else panic("a checksum follows it")
  Map.of_pairs(kept.places.map((name, place) => (name, place.site)))
}

test "amending a place's zone rescores its history" with scenarios {
  with_oslo(() => {
    expect output_of("run ledger --observations weather.csv") == summary(settled: 3)
    write_file("utc.csv", "{place_header}Oslo,ENGM,UTC\n")
    expect run_command("run ledger --places utc.csv").stderr.contains("--amend-places")

    // The readings stop an hour before 10 January ends in UTC.
    expect output_of("run ledger --places utc.csv --amend-places") == summary(withdrawn: 3)
    expect output_of("run ledger --places places.csv --amend-places") == summary(settled: 3)
  })
}

test "two towns of one name aren't merged, and amending isn't offered as the cure" with scenarios {
  with_oslo(() => {
    write_file(
      "towns.csv",
      "{place_header}Portland,KPDX,America/Los_Angeles\nPortland,KPWM,America/New_York\n",
    )
    for flag in [" --amend-places", ""] {
      expect_refused("run ledger --places towns.csv{flag}", "towns.csv: line 3: {contradiction}")
    }
  })
}

test "a run makes all its rows of places true, or none" (listings: Listings, may_amend: Bool)
    with scenarios {
  with_oslo(() => {
    var sites = saved_sites()
    can_be_true = listings.all(row => {
      listings.all(other => other.name() != row.name() or other.site() == row.site())
        and (may_amend or (sites.get(row.name()) else row.site()) == row.site())
    })

    write_file("1.csv", places_file(listings.filter(row => not row.is_in_second_file)))
    write_file("2.csv", places_file(listings.filter(row => row.is_in_second_file)))
    flag = if may_amend { " --amend-places" } else { "" }
    expect run_command("run ledger --places 1.csv --places 2.csv{flag}").exit_code
      == if can_be_true { 0 } else { 1 }

    if can_be_true {
      for row in listings { sites[row.name()] = row.site() }
    }

    expect saved_sites() == sites
  })
}
