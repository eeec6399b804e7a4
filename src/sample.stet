// A made-up town's network, for trying the app before the real one has been typed in.
import calls
import server/backend { Staff, Tx }
import ../share/network { Ends, RouteDetails, SectionDetails }
import ./state { SavedSection, State }

const sections: List<SectionDetails> = [
  section("11", "Sídliště Sever", "Poliklinika", 920),
  section("12", "Poliklinika", "Lipová alej", 780),
  section("13", "Lipová alej", "Divadlo", 640),
  section("14", "Divadlo", "Náměstí Míru", 450),
  section("15", "Náměstí Míru", "Tržnice", 520),
  section("16", "Tržnice", "Hlavní nádraží", 700),
  section("17", "Hlavní nádraží", "Cukrovar", 1_100),
  section("18", "Cukrovar", "Vozovna", 860),
  section("21", "Nemocnice", "Kaštanová", 830),
  section("22", "Kaštanová", "Gymnázium", 690),
  section("23", "Gymnázium", "Divadlo", 560),
  section("24", "Tržnice", "Kamenný most", 610),
  section("25", "Kamenný most", "Stadion", 950),
  section("26", "Stadion", "Zoo", 1_200),
  section("31", "Hlavní nádraží", "Pivovar", 740),
  section("32", "Pivovar", "Lázně", 880),
  section("33", "Lázně", "Gymnázium", 670),
  section("41", "Kamenný most", "Mlýnská", 720),
  section("42", "Mlýnská", "Lesní hřbitov", 1_050),
]

// Each has its number, battery distance, ends and sections.
const routes: [(Str, Int, Ends, Str)] = [
  ("1", 2_000, :charge, "11 12 13 14 15 16 17 18"),
  ("2", 1_500, :charge, "21 22 23 14 15 24 25 26"),
  ("4", 1_800, :ring, "16 31 32 33 23 14 15"),
  ("7", 3_000, :turn_back, "17 16 24 41 42"),
]

fn section(code: Str, from: Str, to: Str, meters: Int) -> SectionDetails {
  SectionDetails { code, from, to, meters }
}

export mutation load(staff: Staff, edit db: State, edit tx: Tx) {
  if not db.network_to_change(staff).sections.is_empty() {
    fail calls.invalid("The sample can only be loaded into an empty network.")
  }

  var ids = Map<Text, Text>()
  for details in sections {
    id = tx.new_id()
    db.put_section(staff, id, SavedSection { details })
    ids[details.code] = id
  }

  for (name, battery, ends, codes) in routes {
    section_ids = codes.words().list().map(code => ids.get(code) else panic("it's listed above"))
    db.put_route(staff, tx.new_id(), RouteDetails { name, battery, ends, section_ids })
  }
}
