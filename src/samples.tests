// Drawings that several files of tests give to the command, and the timelines that it prints.
import ./hours { Hours }

pub const pair = """
  title: A pair
  cell: 20 mm
  P: stone Pebble
  C: metal Coin
  picture:
   ######
  >#C##P#%
   ######%
  ========
  """

pub const trio = """
  title: Three finds
  cell: 50 mm
  R: stone #ff0000 Ruby
  J: glass #00ff00 Jade
  G: metal #ffff00 Gold ring
  picture:
          vv
    ##########
  > #RR#######
  > #RR####JJ#%%
    #######JJ#%% <
    ####GG####%%
    ####GG####%%
  ====^^==========
  """

pub const pearl = """
  title: A pearl in an oyster
  cell: 10 mm
  O: shell Oyster
  P: stone Pearl
  picture:
  #########
  #########
  ###OOO###
  ###OPO###
  ###OOO###
  #########
  #########
  =========
  """

// A coin and a cockle under a cap of foam, with warm air on their left and a warm patch of tray.
pub fn coin_and_cockle(title: Str, settings: [Str]) -> Text {
  """
    title: {title}
    cell: 10 mm
    {settings.join("\n")}
    C: metal #e3b040 Coin
    S: shell Cockle
    picture:
        %%%%%%
       ##########
    >  ##CC######
    >  ##CC##SS##
    >  ######SS##
       ##########
    ===========^^===
    """
}

pub const ten_to_two = "open: 10:00 to 14:00"

pub const two_days = coin_and_cockle("Two days", [ten_to_two, "night: -5 C", "collect: yes"])

pub const two_days_timeline = """
  Two days

      Time        Clock  Melted  What happens
   1:59:40  Day 1 11:59     21%  Cockle appears
   2:06:10  Day 1 12:06     28%  Coin appears
   3:49:40  Day 1 13:49     78%  Coin comes free
   3:49:40  Day 1 13:49     78%  Coin is picked up
   4:00:00  Day 1 14:00     83%  The doors close
  24:00:00  Day 2 10:00     83%  The doors open
  25:10:45  Day 2 11:10    100%  Cockle comes free
  25:10:45  Day 2 11:10    100%  Cockle is picked up
  25:10:45  Day 2 11:10    100%  The last of the ice melts

  Seen by visitors: appearances 2 of 2, releases 2 of 2.
  Cells of ice: 42 at the start, 42 melted, 0 still frozen.

  """

pub const warm_night = coin_and_cockle("A warm night", [ten_to_two, "collect: yes"])

pub const warm_night_timeline = """
  A warm night

     Time        Clock  Melted  What happens
  1:59:40  Day 1 11:59     21%  Cockle appears
  2:06:10  Day 1 12:06     28%  Coin appears
  3:49:40  Day 1 13:49     78%  Coin comes free
  3:49:40  Day 1 13:49     78%  Coin is picked up
  4:00:00  Day 1 14:00     83%  The doors close
  5:01:05  Day 1 15:01    100%  Cockle comes free (closed)
  5:01:05  Day 1 15:01    100%  The last of the ice melts

  Cockle has not been picked up.
  Seen by visitors: appearances 2 of 2, releases 1 of 2.
  Cells of ice: 42 at the start, 42 melted, 0 still frozen.

  """

fn time_of_day(minutes: Int) -> Text { "{minutes / 60}:{(minutes % 60).zero_pad(2)}" }

pub fn settings_for(hours: Hours) -> Text {
  """
    open: {time_of_day(hours.opens)} to {time_of_day(hours.closes)}
    start: {time_of_day(hours.start)}
    night: {hours.night} C
    """
}
