// Plotter files, and parts of them, that the tests of several rules share.

// It's 25 mm long on the paper, and has no label.
pub const unlabeled_bar = "PU0,-450;PD0,-500,1000,-500,1000,-450;"

// Returns a whole file of these strokes, with a scale bar for 10 cm.
pub fn with_scale(strokes: Str) -> Text {
  "IN;SP1;\n{strokes}\n{unlabeled_bar}PU;\nPU400,-650;LB10cm\u{3}\nPU;SP0;\n"
}

pub const bar_with_drawn_numerals = """
  PU0,-450;PD0,-500,1000,-500,1000,-450;PU;
  PU-10,-410;PD-30,-380,-30,-340,-10,-310,10,-310,30,-340,30,-380,10,-410,-10,-410;PU;
  PU940,-410;PD940,-310;PU;
  PU1000,-410;PD980,-380,980,-340,1000,-310,1020,-310,1040,-340,1040,-380,1020,-410,1000,-410;PU;
  """

// These two suit any pot that's 20 mm high on the paper.
pub const center_stroke = "PU0,-100;PD0,900;"
pub const rim_stroke = "PU-860,800;PD800,800;"

// The bowl's section, in one stroke and in three.
pub const bowl_section = "PU0,60;PD400,60,800,800,860,800,440,0,0,0;"
pub const bowl_section_in_pieces = "PU0,60;PD400,60;PU400,60;PD800,800,860,800,440,0;PU0,0;PD440,0;"

// It holds 867.9 mL, if 1,000 units stand for 10 cm.
pub const bowl_file = center_stroke + bowl_section + rim_stroke

pub const bowl_in_real_units = """
  Scale            1:4.00, from a bar of 10 cm as labeled
  Rim width        16.0 cm
  Depth            7.4 cm
  Capacity         867.9 mL
    surviving      867.9 mL
    reconstructed  0.0 mL
  Inner wall       12.4 cm

  """

pub const bowl_in_plotter_units = """
  Scale            none, so sizes are in plotter units: no scale bar was identified
  Rim width        1600 units
  Depth            740 units
  Capacity         867917330 cubic units
    surviving      867917330 cubic units
    reconstructed  0 cubic units
  Inner wall       1241 units

  """

// A beaker with a radius of 400 and a depth of 1,000 inside, whose top 250 are dashed.
pub const beaker_file =
  "PU0,0;PD0,1050;PU0,50;PD400,50,400,800;LT2;PD400,1050,450,1050,450,800;LT;PD450,0,0,0;"

// A dish with two ridge lines, whose wall is dashed just above the floor.
pub const dish_file = """
  PU0,-100;PD0,450;PU;
  PU0,60;PD500,60;PU;
  PU0,0;PD500,0;PU;
  PU500,0;PD500,60;PU;
  LT2;PU500,60;PD700,60,780,140;PU;
  PU500,0;PD730,0,830,100;PU;
  LT;PU780,140;PD830,100;PU;
  PU780,140;PD1000,360,1050,320,830,100;PU;
  PU0,260;PD900,260;PU;
  PU0,280;PD920,280;PU;
  """

// A bowl that's numbered 1, and a jar that's numbered 2.
pub const two_pots = """
  {bowl_file}
  PU2200,-100;PD2200,1300;PU;
  PU2200,60;PD2700,60,2750,1200,2810,1200,2760,0,2200,0;PU;
  PU1590,1200;PD2750,1200;PU;
  PU900,0;LB1\u{3}
  PU2900,0;LB2\u{3}
  """

pub const two_pots_rows = "in\t1\t16.0\t7.4\t867.9\t0.0\t\nin\t2\t11.0\t11.4\t987.9\t0.0\t\n"

// Its pots are 2, 3, 10 and u1. It also has a frame and a title block.
pub const plate_file = """
  IN;SP1;
  PU-1300,-1300;PD3300,-1300,3300,2900,-1300,2900,-1300,-1300;PU;
  {bowl_file}
  PU2200,-100;PD2200,1300;PU;
  PU2200,60;PD2700,60,2700,900;PU;
  PU2760,900;PD2760,0,2200,0;PU;
  PU1640,1200;PD2700,1200;PU;
  LT2;PU2700,900;PD2700,1200,2760,1200,2760,900;PU;
  LT;PU0,2000;PD0,2400;PU;
  PU600,2030;PD800,2400,860,2400,660,2020,600,2030;PU;
  PU-860,2400;PD800,2400;PU;
  PU-860,2400;PD-660,2020;PU;
  PU2200,1900;PD2200,2500;PU;
  PU2200,2060;PD2600,2060,2800,2430,2860,2420,2640,2000,2200,2000;PU;
  PU1540,2420;PD1760,2000,2200,2000;PU;
  PU0,-450;PD0,-500,1000,-500,1000,-450;PU;
  PU1700,-1000;PD2900,-1000,2900,-720,1700,-720,1700,-1000;PU;
  PU2300,-1000;PD2300,-720;PU;
  PU-30,-400;LB0\u{3}
  PU900,-400;LB10cm\u{3}
  PU700,-200;LB10\u{3}
  PU2700,-200;LB2\u{3}
  PU700,1900;LB3\u{3}
  PU;SP0;
  """
