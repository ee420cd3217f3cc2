// Districts that several modules' tests use.
import ./district { Policy }
import ./input { Files }

pub const policy = Policy { earliest_pickup: 6 * 60 + 30, arrive_early: 10, midday_travel: 120 }

// Today both schools start at 8:00, so each of the three routes in a period needs its own bus.
pub fn two_schools() -> Files {
  Files {
    schools: """
      school,level,students,start,day_length,earliest_start,latest_start
      North High,high,600,8:00,7:00,7:00,9:00
      Oak,elementary,200,8:00,6:30,7:30,9:00
      """,
    routes: """
      route,school,period,minutes
      N1-am,North High,morning,40
      N2-am,North High,morning,30
      O1-am,Oak,morning,25
      N1-pm,North High,afternoon,40
      N2-pm,North High,afternoon,30
      O1-pm,Oak,afternoon,25
      """,
    travel: """
      from,to,minutes
      North High,O1-am,10
      Oak,N1-am,15
      Oak,N2-am,5
      N1-pm,Oak,15
      N2-pm,Oak,5
      O1-pm,North High,10
      """,
  }
}
