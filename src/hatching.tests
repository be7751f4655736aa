// Hatching is recognized, and is never measured as the wall.
import random
import server/scenarios { CommandResult }
import ./geometry { closest_on, distance }
import ./network { Segment }
import ./plot { Stroke }
import ./testing/command { expect_result }
import ./testing/curved_pots { Style }
import ./testing/sketch { measurement_of }

fn found_in(strokes: [Str]) -> List<Size> { find(sketch.marks_of(strokes)).keys().sorted() }

const three = ["0,0 80,80", "80,130 0,50", "0,100 40,141 80,180"]

test "three slanted strokes side by side are hatching, and two aren't" {
  expect found_in(three) == [0, 1, 2]
  expect found_in(three[..2]) == []
}

test "cross-hatching and a short stroke in a corner are found" {
  expect found_in(three + ["0,80 80,0", "0,130 80,50", "0,180 80,100", "0,150 9,158"])
    == [0, 1, 2, 3, 4, 5, 6]
}

test "dashes in a row, level lines, curves, specks and distant strokes aren't hatching" {
  expect found_in(three + ["20,170 22,172"]) == [0, 1, 2]
  expect found_in(["0,0 50,50", "80,80 130,130", "160,160 210,210"]) == []
  expect found_in(["0,0 500,0", "0,50 500,50", "0,100 500,100"]) == []
  expect found_in(["0,0 60,20 80,80", "0,50 60,70 80,130", "0,100 60,120 80,180"]) == []
  expect found_in(["0,0 800,800", "0,300 800,1100", "0,600 800,1400"]) == []
}

test "a piece of wall that's parallel to the hatching isn't part of it" {
  expect found_in(three + ["-90,150 0,150", "0,150 80,230", "80,230 80,400"]) == [0, 1, 2]
}

test "a short stroke across a corner is hatching, though both its ends touch the joint" {
  expect found_in(three + ["0,150 9,159", "-90,159 0,159", "5,156 5,400"]) == [0, 1, 2, 3]
}

test "a stroke beyond the others is hatching if both its ends are on ink" {
  beyond = ["200,350 280,430", "100,350 300,350"]
  expect found_in(three[..] + beyond) == [0, 1, 2]
  expect found_in(three[..] + beyond + ["100,430 400,430"]) == [0, 1, 2, 3]
}

test "the last stroke at an open break is hatching if the wall runs on past its other end" {
  // It's in line with the first stroke, and further from the middle one only by rounding.
  strokes = ["0,50 60,110", "0,0 300,300", "50,0 300,250", "200,251 250,301"]
  expect found_in(strokes + ["200,200 200,300"]) == [0, 1, 2, 3]
  expect found_in(strokes + ["200,251 200,300"]) == [0, 1, 2]
}

fn random_broken_style(edit rng: random.Rng) -> Style {
  Style { ..curved_pots.random_style(edit rng), dashes: :lifted_pen }
}

// Whether hatching runs within about 20 degrees of a wall's dashes, so that they look alike.
fn runs_along(hatching: [Stroke], wall: [Segment]) -> Bool {
  spans = hatching.map(stroke => arrow(stroke.points[0], stroke.points[1]))
  slant = spans.max_by(span => span.length())?.unit() else panic("there's hatching")
  wall.any(step => step.line is none and step.span().unit().dot(slant).abs() > 0.94)
}

// The corners of the reconstructed part of an inner wall that are over a pen's width from another.
fn strays_from(real: [Segment], traced: [Segment]) -> List<Point> {
  traced.filter(step => step.is_dashed).map(step => step.to).filter(point => {
    real.all(step => distance(point, closest_on(step.from, step.to, point)) > F64(touch))
  })
}

test "hatching that ends at an open break doesn't lead the inner wall into the clay" {
  set_time_limit(120s)
  var rng = random.new(2)
  for _ in 0..600 {
    style = random_broken_style(edit rng)
    (plain, hatching) = (curved_pots.unfilled(style), curved_pots.random_hatching(style, edit rng))
    real = measurement_of(plain)?.profile.cut.inner else panic("the pot is complete")
    if runs_along(hatching, real) { continue }
    traced = measurement_of(plain + hatching)?.profile.cut.inner
    is_right = traced is some(wall) and strays_from(real, wall).is_empty()
    expect (if is_right { none } else { some((style, hatching)) }) is none
  }
}

// No edge is drawn where this cup is broken, so its hatching ends in the open there.
const broken_cup = """
  PU5000,2091;PD5041,2090,5081,2090,5122,2090,5162,2089,5203,2089,5243,2089,5284,2089,5325,2090;
  PD5365,2091,5406,2091,5446,2089,5487,2088,5527,2087,5568,2088;
  PU5568,2088;PD5608,2099,5641,2123,5667,2156,5685,2193,5699,2232,5710,2272,5720,2312,5728,2353;
  PD5735,2394,5740,2435,5745,2476;
  PU5800,3051;PD5803,3092,5807,3133,5810,3174,5814,3214,5817,3255,5820,3296,5824,3337,5827,3378;
  PD5830,3418,5834,3459,5837,3500,5840,3541,5843,3582,5847,3622,5850,3663,5853,3704,5857,3745;
  PD5874,3782,5905,3808,5944,3818;
  PU5755,2572;PD5759,2607,5762,2643,5765,2679,5769,2715;
  PU5777,2810;PD5781,2846,5784,2882,5788,2918,5791,2954;
  PU5000,1909;PD5039,1909,5078,1909,5118,1908,5157,1908,5196,1908,5235,1908,5275,1908,5314,1908;
  PD5353,1909,5392,1910,5431,1909,5471,1907,5510,1906,5549,1906,5588,1908;
  PU5588,1908;PD5629,1915,5668,1927,5705,1946,5739,1969,5770,1996,5797,2026,5821,2060,5840,2096;
  PD5856,2134,5870,2173,5882,2212,5892,2252,5901,2293,5908,2333,5915,2374,5920,2414,5925,2455;
  PU5980,3035;PD5984,3075,5987,3115,5990,3155,5994,3195,5997,3234,6000,3274,6004,3314,6007,3354;
  PD6010,3394,6013,3433,6017,3473,6020,3513,6023,3553,6026,3592,6029,3632,6033,3672,6036,3712;
  PD6033,3751,6015,3786,5983,3810,5944,3818;
  PU5933,2523;PD5935,2543,5937,2564,5939,2584,5941,2604,5942,2625;
  PU5948,2692;PD5950,2713,5952,2734,5954,2755,5956,2775,5958,2796;
  PU5964,2864;PD5966,2884,5968,2905,5970,2925,5972,2945,5974,2966;
  PU5000,1909;PD4960,1909,4919,1909,4879,1908,4838,1908,4798,1908,4758,1908,4717,1908,4677,1908;
  PD4636,1909,4596,1910,4556,1908,4515,1906,4475,1905,4435,1906,4394,1911,4355,1919;
  PU4355,1919;PD4317,1934,4282,1954,4249,1978,4220,2006,4194,2037,4173,2071,4155,2108,4139,2145;
  PD4127,2184,4115,2223,4105,2262,4097,2301,4090,2341,4084,2381,4079,2422,4074,2462,4069,2502;
  PD4065,2542;
  PU4065,2542;PD4062,2581,4058,2620,4055,2659,4051,2698,4048,2736,4044,2775,4040,2814,4037,2853;
  PD4033,2892,4029,2930,4026,2969,4022,3008,4019,3047,4015,3086,4012,3124,4009,3163;
  PU4009,3163;PD4006,3203,4002,3242,3999,3281,3996,3321,3993,3360,3989,3399,3986,3439,3983,3478;
  PD3980,3517,3977,3556,3974,3596,3970,3635,3967,3674,3964,3714,3967,3753,3986,3787,4017,3810;
  PD4056,3818;
  PU4056,3818;PD5944,3818;PU5000,3328;PD5823,3328;PU5000,3313;PD3996,3313;PU5000,3336;PD5824,3336;
  PU5000,3321;PD3996,3321;PU5000,2980;PD5793,2980;PU5000,2963;PD4026,2963;
  LT2;PU5000,1909;PD5000,3818;LT;PU5000,1309;PD7000,1309;PU5000,1309;PD5000,1369;
  PU5200,1309;PD5200,1339;PU5400,1309;PD5400,1339;PU5600,1309;PD5600,1339;PU5800,1309;PD5800,1339;
  PU6000,1309;PD6000,1369;PU6200,1309;PD6200,1339;PU6400,1309;PD6400,1339;PU6600,1309;PD6600,1339;
  PU6800,1309;PD6800,1339;PU7000,1309;PD7000,1369;PU4970,1409;LB0\u{3}PU6900,1409;LB10cm\u{3}
  """

const broken_cup_hatching = """
  PU5000,2076;PD5009,2091;PU5000,1956;PD5078,2090;PU5042,1909;PD5147,2089;PU5111,1908;PD5216,2089;
  PU5180,1908;PD5285,2089;PU5250,1908;PD5355,2090;PU5319,1908;PD5424,2090;PU5389,1910;PD5492,2087;
  PU5457,1908;PD5561,2088;PU5733,2386;PD5783,2472;PU5597,1909;PD5913,2457;PU5525,1905;PD5848,2464;
  PU5679,1932;PD5907,2327;PU5805,3109;PD6017,3477;PU5817,3250;PD6028,3616;PU5828,3390;PD6034,3747;
  PU5839,3529;PD5997,3802;PU5850,3669;PD5936,3817;PU5838,3048;PD6006,3337;PU5904,3042;PD5994,3197;
  PU5970,3036;PD5982,3057;
  """

test "the last stroke of hatching below a break isn't measured as the wall" with scenarios {
  stdout = """
    Scale            1:2.00, from a bar of 10 cm as labeled
    Rim width        9.4 cm
    Depth            8.7 cm
    Capacity         419.5 mL
      surviving      284.5 mL
      reconstructed  135.0 mL
    Inner wall       12.1 cm
      reconstructed  2.9 cm, from 1.9 cm to 4.8 cm above the floor

    """
  file = each("", broken_cup_hatching) + broken_cup
  expect_result("measure in", file, CommandResult { stdout })
}
