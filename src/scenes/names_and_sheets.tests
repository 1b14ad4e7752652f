// Names of cuts and sheets, as they're written in Buenos Aires.
import server/scenarios { CommandResult, Peers, run_command, write_file }
import ../fake_butchers { FakeButchers }
import ../main {
  add_order, calls_to, expect_refusal, save_stock, windows_1252, with_thursday, write_menu,
}

with scenarios
with Peers = FakeButchers {}

// ## Names

test "an order that's listed without its accent isn't ordered again from the other butcher" {
  with_thursday("2027-01-08,40", () => {
    write_menu(["Vacío", "Entraña"])
    for (id, listed, cut) in [("1", "VACIO", "Vacío"), ("2", "ENTRANA", "Entraña")] {
      add_order("A8", 2, cut: listed, id: id)
      add_order("B8", 0, cut: cut, case_kg: 5, id: id)
    }

    run = run_command("kitchen")
    expect Peers.cases() == [2, 0, 2, 0]
    stdout = """
      Plan for Thu 7 Jan to Fri 8 Jan

      Amendments: none

      Confirmed deliveries:
        Fri 8 Jan  VACIO    first butcher  1  2 cases of 10 kg  use by Fri 8 Jan  open
        Fri 8 Jan  ENTRANA  first butcher  2  2 cases of 10 kg  use by Fri 8 Jan  open

      May run out: none

      May go to waste: none

      """
    expect run == CommandResult { stdout }
  })
}

test "an order is printed in its butcher's spelling, and a shortage or waste in the menu's" {
  with_thursday("2027-01-08,60", () => {
    write_menu(["Vacío", "Entraña"])
    save_stock("entrana,31,2027-01-08")
    add_order("A8", 1, cut: "VACIO", most: 2)
    stdout = """
      Plan for Thu 7 Jan to Fri 8 Jan

      Amendments:
        Fri 8 Jan  VACIO  first butcher  A8  asked for 3 cases in place of 1  it stands at 2 cases

      Confirmed deliveries:
        Fri 8 Jan  VACIO  first butcher  A8  2 cases of 10 kg  use by Fri 8 Jan  open

      May run out:
        Fri 8 Jan  Vacío  lacks 10 kg of 30 kg

      May go to waste:
        Fri 8 Jan  Entraña  1 kg left at its use-by date

      """
    expect run_command("kitchen") == CommandResult { exit_code: 1, stdout }
  })
}

test "a doubled space makes another cut" {
  with_thursday("2027-01-08,60", () => {
    write_menu(["Bife de chorizo"])
    add_order("A8", 3, cut: "Bife  de chorizo")
    add_order("B8", 0, cut: "Bife de chorizo")
    run = run_command("kitchen")
    expect run.exit_code == 0 and Peers.cases() == [3, 3] and calls_to("first").is_empty()
    expect run.stdout.contains("A8  3 cases of 10 kg  use by Fri 8 Jan  open, not on the menu\n")
  })
}

test "two rows of the menu that differ only in an accent are refused" {
  with_thursday("2027-01-08,40", () => {
    write_menu(["Vacío", "Entraña", "Vacio"])
    expect_refusal("menu.csv: \"Vacio\" is listed twice")
  })
}

// ## Sheets

test "each sheet may be in UTF-8 or in Windows-1252, whatever the others are in" {
  with_thursday("", () => {
    for (sheet, text) in [
      ("menu", "cut,portion_grams,portions_per_guest\nEntraña,500,1\n"),
      ("reservations", "date,guests,name\n2027-01-08,4,Muñoz\n"),
      ("stock", "cut,kg,use_by\nENTRAÑA,1.5,2027-01-08\n"),
    ] {
      saved = each(concat([text]), concat(["\u{feff}{text}"]), windows_1252(text))
      write_file("kitchen/{sheet}.csv", saved)
    }

    run = run_command("kitchen")
    expect run.exit_code == 1 and run.stdout.contains("Fri 8 Jan  Entraña  lacks 0.5 kg of 2 kg")
  })
}

test "the sheets are read as Excel saves them in Argentina" {
  with_thursday("", () => {
    for (sheet, text) in [
      ("menu", "cut;portion_grams;portions_per_guest\r\nVacío;500;0,5\r\n"),
      ("reservations", "date;guests\r\n8/1/2027;40\r\n2027-01-09;80\r\n"),
      ("stock", "cut;kg;use_by\r\nVacío;12,5;08/01/2027\r\n"),
    ] {
      write_file("kitchen/{sheet}.csv", windows_1252(text))
    }

    add_order("A9", 1, cut: "Vacío")
    stdout = """
      Plan for Thu 7 Jan to Sat 9 Jan

      Amendments:
        Sat 9 Jan  Vacío  first butcher  A9  asked for 2 cases in place of 1  accepted

      Confirmed deliveries:
        Sat 9 Jan  Vacío  first butcher  A9  2 cases of 10 kg  use by Sat 9 Jan  open

      May run out: none

      May go to waste:
        Fri 8 Jan  Vacío  2.5 kg left at its use-by date

      """
    expect run_command("kitchen") == CommandResult { stdout } and Peers.cases() == [2]
  })
}

test "reservations are read whatever other separators their notes have" {
  sheet = each(
    "date;guests;Apellido, nombre, tel, mesa\n8/1/2027;60;Pérez, Ana, 4555, 3\n",
    "date;guests;notas\n8/1/2027;60;\"Sin sal, sin ajo\nTorta, velas\nMesa 3, ventana\"\n",
    "date,guests,notas\n2027-01-08,60,\"Sin sal; sin ajo\nTorta; velas\nMesa 3; ventana\"\n",
  )
  with_thursday("", () => {
    write_file("kitchen/reservations.csv", sheet)
    add_order("A8", 1)
    expect run_command("kitchen").exit_code == 0 and Peers.cases() == [3]
  })
}

test "the count is read whatever commas the heading of its notes has" {
  with_thursday("2027-01-08,60", () => {
    header = "cut;kg;use_by;Notas (lote, proveedor, cámara, estante, etc.)"
    write_file("kitchen/stock.csv", "{header}\nLomo;12,5;8/1/2027;\n")
    add_order("A8", 1)
    run = run_command("kitchen")
    expect run.exit_code == 0 and Peers.cases() == [2]
    expect run.stdout.ends_with("waste:\n  Fri 8 Jan  Lomo  2.5 kg left at its use-by date\n")
  })
}

test "a day-first date is refused among commas, or if it doesn't exist or has a short year" {
  sheet = each("date,guests\n9/1/2027,80", "date;guests\n31/2/2027;80", "date;guests\n09/01/27;80")
  with_thursday("", () => {
    write_file("kitchen/reservations.csv", sheet)
    expect_refusal("reservations.csv: date: must be a date, such as 2026-01-02, on line 2")
  })
}
