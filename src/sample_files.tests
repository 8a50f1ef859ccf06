// Grid files for the other tests. A comment or the briefing says what's special about each.

pub const every_file: List<Str> = [
  derby,
  five_a_side,
  close_call,
  near_miss,
  hair_over,
  alike,
  small_jump,
  fine_margins,
  away_day,
  extra_time,
  twins,
  one_to_spare,
  great_and_small,
]

// Closing BC wins.
pub const derby = """
  title Local Derby
  briefing Bray needs a second way in.
  minutes 2
  station Ash at 1 1
  town Bray at 2 1 uses 25 40
  junction Cole at 1 2
  line AB resistance 1 limit 35 closed
  line AC resistance 1 limit 25
  line BC resistance 2 limit 15 open

  """

pub const five_a_side = """
  title Five-a-Side
  briefing Little loads, and a line with nothing to carry.
  minutes 2
  station Ash at 1 1
  town Bray at 2 1 uses 1 12
  junction Cole at 1 2
  town Dale at 3 1 uses 1 1
  junction Elm at 1 3
  line AB resistance 1 limit 12 closed
  line AC resistance 4 limit 9
  line BC resistance 3 limit 9 open
  line BD resistance 1 limit 5
  line CE resistance 1 limit 5
  """

// At halftime, AB carries 38 1/21 MW.
pub const close_call = """
  title Close Call
  briefing AB is only just over its limit.
  minutes 1
  station Ash at 1 1
  town Bray at 2 1 uses 20 47
  junction Cole at 1 2
  line AB resistance 4 limit 38 closed
  line AC resistance 9 limit 47
  line BC resistance 8 limit 47
  """

// At halftime, AB carries 25 1/23 MW.
pub const near_miss = """
  title Near Miss
  briefing AB is a shade over its limit at halftime.
  minutes 2
  station Ash at 1 1
  town Bray at 2 1 uses 20 32
  junction Cole at 1 2
  station Deal at 3 1
  line AB resistance 5 limit 25
  line AC resistance 9 limit 30
  line CB resistance 9 limit 30
  line BD resistance 9 limit 30 open
  """

pub const hair_over = """
  title A Hair Over
  briefing AB is over its limit by very little.
  minutes 4
  town Bideford at 4 3 uses 1 1
  junction Goole at 4 1
  station Wick at 4 2
  town Ayr at 2 3 uses 1 1
  town Jedburgh at 2 2 uses 14 19
  line JW resistance 1 limit 18 closed
  line WG resistance 7 limit 2 closed
  line BW resistance 6 limit 2
  line AB resistance 5 limit 1 closed
  line JA resistance 9 limit 1 closed
  line GJ resistance 2 limit 2 closed
  """

pub const alike = """
  title Alike
  briefing TC makes very little difference to HK.
  minutes 1
  station Hexham at 2 3
  town Kelso at 4 3 uses 4 6
  town Truro at 1 3 uses 3 3
  town Cole at 2 2 uses 7 8
  line KC resistance 3 limit 3 closed
  line HK resistance 2 limit 7 closed
  line TH resistance 9 limit 3 closed
  line TC resistance 2 limit 1 open
  line HC resistance 5 limit 8 closed
  """

pub const small_jump = """
  title Small Jump
  briefing OH rises by very little when another line trips.
  minutes 2
  town Goole at 3 2 uses 4 4
  station York at 4 1
  town Bideford at 4 2 uses 2 3
  town Hexham at 2 3 uses 2 3
  station Oban at 4 3
  line YG resistance 2 limit 7 closed
  line OH resistance 5 limit 2 closed
  line OB resistance 6 limit 1 closed
  line BY resistance 3 limit 4 closed
  line BG resistance 9 limit 1 closed
  line GH resistance 1 limit 3 closed
  """

pub const fine_margins = """
  title Fine Margins
  briefing HL pushes DL a shade over its limit.
  minutes 1
  town Ely at 2 1 uses 4 5
  town Jedburgh at 4 2 uses 2 2
  town Hexham at 3 2 uses 4 5
  town Stirling at 3 3 uses 4 4
  town Looe at 1 2 uses 4 6
  station Dunbar at 1 3
  line DS resistance 8 limit 10 closed
  line SJ resistance 8 limit 3 closed
  line JH resistance 8 limit 2
  line EJ resistance 8 limit 2
  line HL resistance 7 limit 6 open
  line DL resistance 3 limit 14
  line SH resistance 1 limit 6 closed
  line EL resistance 8 limit 7
  """

// Its rows are untidy and out of order, and one line is called GO.
pub const away_day = """
  # For the away end
  line WO resistance 1 limit 50
  line   GO\tresistance 1 limit 20 open

  line WG resistance 4 limit 30
  line RG resistance 1 limit 25 open
    town Oban at 3 1 uses 20 30
  minutes 2
  station Wick at 1 1
  town Goole at 3 2 uses 25 35
  station Ripon at 4 3
  briefing Two spare lines,   and only one of them helps.
  title Away Day
  """

pub const extra_time = """
  title Extra Time
  briefing Every square is taken, and there are ten switches.
  minutes 20
  town Jedburgh at 1 1 uses 134 179
  town Stirling at 2 1 uses 98 140
  town Ayr at 1 2 uses 19 21
  town Goole at 3 1 uses 128 150
  town Falmouth at 3 2 uses 29 32
  station Wick at 4 1
  station Hexham at 4 3
  town Oban at 1 3 uses 128 132
  town Ilkley at 3 3 uses 98 109
  town Bideford at 2 2 uses 116 148
  town Looe at 2 3 uses 3 4
  junction York at 4 2
  line GS resistance 9 limit 187 closed
  line HY resistance 6 limit 579 closed
  line JS resistance 7 limit 82 closed
  line OA resistance 4 limit 32 closed
  line LI resistance 2 limit 136
  line FI resistance 1 limit 230 closed
  line FY resistance 1 limit 579
  line AB resistance 6 limit 193
  line OL resistance 7 limit 140 closed
  line HI resistance 8 limit 249 closed
  line GW resistance 7 limit 337
  line GF resistance 8 limit 14 closed
  line LB resistance 7 limit 23
  line BF resistance 1 limit 317 closed
  line SB resistance 7 limit 90
  line WY resistance 4 limit 312 closed
  line JA resistance 9 limit 179
  """

// AB and AC tie at halftime.
pub const twins = """
  title Twins
  briefing Two thin lines.
  minutes 2
  station Ash at 2 1
  town Bray at 1 1 uses 10 30
  town Cole at 3 1 uses 10 30
  station Deal at 2 2
  line AB resistance 1 limit 10 closed
  line AC resistance 1 limit 10 closed
  line DB resistance 1 limit 40
  line DC resistance 1 limit 40
  """

// Either BC or BD wins, and neither changes the load on DE, the busiest line.
pub const one_to_spare = """
  title One to Spare
  briefing On/off: Bray needs ~40 MW, and 1/2 of it could come from Deal.
  minutes 2
  station Ash at 1 1
  town Bray at 2 1 uses 25 40
  junction Cole at 1 2
  line AB resistance 1 limit 35 closed
  line AC resistance 1 limit 25
  line BC resistance 2 limit 15 open
  station Deal at 3 1
  town Ely at 4 1 uses 10 20
  line BD resistance 1 limit 35 open
  line DE resistance 1 limit 20
  """

pub const great_and_small = """
  title Great and Small
  briefing One load has four digits, and another is under 1 MW.
  minutes 1
  station Ash at 1 1
  town Bray at 2 1 uses 400 700
  town Cole at 3 1 uses 400 700
  station Deal at 4 1
  town Ely at 1 2 uses 1 2
  station Fleet at 1 3
  line AB resistance 1 limit 999
  line BC resistance 1 limit 999
  line CD resistance 1 limit 999 open
  line AE resistance 1 limit 5
  line EF resistance 2 limit 5
  """
