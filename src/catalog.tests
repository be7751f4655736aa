// The catalog's rows and notes.
import server/scenarios { CommandResult, run_command, write_file }
import ./main
import ./testing/command { catalog_heading, expect_catalog, stacked }
import ./testing/files {
  beaker_file, bowl_file, bowl_section, dish_file, plate_file, unlabeled_bar, with_scale,
}

test "the catalog has a row for each pot on a plate, even one that's refused" with scenarios {
  rows = """
    plate.plt\t2\t10.0\t11.4\t895.4\t235.6\trim reconstructed; depth reconstructed
    plate.plt\t3\t\t\t\t\tno section was found whose walls run from the center line to the rim and back
    plate.plt\t10\t16.0\t7.4\t867.9\t0.0\t
    plate.plt\tu1\t12.0\t3.7\t294.5\t0.0\tno rim line

    """
  expect_catalog("plate.plt", "", plate_file, rows)
}

test "the catalog's notes come in order, and match the report's marks and warnings" with scenarios {
  notes = "no scale; rim reconstructed; depth reconstructed; strokes above rim; no rim line"
  expect_catalog(
    "in",
    "",
    "{beaker_file}PU-450,900;PD-400,1110;{unlabeled_bar}",
    "in\tu1\t\t\t\t\t{notes}\n",
  )
  row = "in\tu1\t20.0\t3.0\t688.0\t137.8\tdepth reconstructed; no rim line\n"
  expect_catalog("in", "", with_scale(dish_file), row)
  expect_catalog("in", "", "", "in\tu1\t\t\t\t\tno center line was found\n")
}

test "the catalog says what's above a pot's rim" with scenarios {
  lid = "PU0,1160;PD200,1160,220,1300,260,1300,260,1150,860,830,800,830,240,1100,0,1100;"
  lidded = "PU0,-100;PD0,1400;{bowl_section}{lid}"
  expect_catalog("in", "", with_scale(lidded), "in\tu1\t\t\t\t\t{stacked}\n")
  row = "in\tu1\t16.0\t7.4\t867.9\t0.0\tstrokes above rim\n"
  expect_catalog("in", "", with_scale("{bowl_file}PU-860,700;PD-820,860;"), row)
}

test "a missing or damaged file gets a row, and the others still get theirs" with scenarios {
  whole = """
    IN;SP1;
    {bowl_file}
    PU0,-450;PD0,-500,1000,-500,1000,-450;PU;
    PU-30,-400;LB0\u{3}
    PU900,-400;LB10cm\u{3}
    PU;SP0;
    """
  base = """
    IN;SP1;
    PU0,-100;PD0,500;PU;
    PU0,60;PD400,60,600,430,660,420,440,0,0,0;PU;
    PU-660,420;PD-440,0,0,0;PU;
    PU;SP0;
    """
  rows = """
    site/bowl.plt\tu1\t16.0\t7.4\t867.9\t0.0\t
    cut.plt\t\t\t\t\t\tunreadable
    gone.plt\t\t\t\t\t\tunreadable
    base.plt\tu1\t\t\t\t\tno scale; no rim line

    """
  stderr = """
    potplot: "cut.plt": byte 17: the file ends inside this instruction
    potplot: "gone.plt": no such file or folder

    """
  scenarios.run(main.main, autostart: false, () => {
    write_file("site/bowl.plt", whole)
    write_file("cut.plt", "IN;SP1;\nPU0,-100;PD0,")
    write_file("base.plt", base)
    expect run_command("catalog site/bowl.plt cut.plt gone.plt base.plt")
      == CommandResult { exit_code: 2, stdout: catalog_heading + rows, stderr }
  })
}

test "a catalog needs a file" with scenarios {
  scenarios.run(main.main, autostart: false, () => {
    refused = run_command("catalog")
    expect refused.exit_code == 2 and refused.stdout.is_empty()
  })
}
