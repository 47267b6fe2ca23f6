// What a rep does with their prospects, from the start of a pattern to its end. These are parts
// of one module, since a request's address has its module's name.
part outreach/starts, outreach/ticks, outreach/replies, outreach/tries, outreach/room

import calls { Seen }
import time { Date }
import server/backend { Now, Tx, User }
import server/private_rows { Private }
import ../share/booking { Booking }
import ../share/current_try { CurrentTry }
import ../share/dates
import ../share/details { Notes }
import ../share/outcome { Outcome }
import ../share/pattern { StepIndex }
import ./access
import ./calendar { Calendar, Workday }
import ./callbacks
import ./old_screens { check_as_seen, run_as_seen, still_holds }
import ./patterns { ListedPattern }
import ./plan { Plan }
import ./plan_rules { adds_to_no_full_day }
import ./prospect_rules { has_same_people }
import ./run { Day, Reply, Run, TickRefusal }
import ./state { Prospect, State, TryKey }
