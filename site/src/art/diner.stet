// The broker at his lunch.
import math { tau }
import ../days { Day }
import ../furniture { seat_x }
import ../geometry { point }
import ../lunch { Course, course_at }

const seat = "translate({seat_x} 0)"

// All of him but his face. `eaten` stops when he does, which leaves his fork in the air.
pub view Diner(day: Day, eaten: Int) {
  live course = course_at(day, eaten)
  live progress = @course.progress(day, eaten)

  <g class="inked" transform={seat}>
    <path class="leather" d="M-66 500V392Q-66 356 -30 356H30Q66 356 66 392V500Z"/>
    <path class="coat" d="M-36 540H-8V596H-36ZM8 540H36V596H8Z"/>
    <path class="paper" d="M-36 588H-8V606H-52Q-52 596 -36 588ZM36 588H8V606H52Q52 596 36 588Z"/>
    <path class="sleeve" d="M-44 408L-78 450L-98 420"/>
    <path class="coat" d="M-58 492C-68 430 -54 392 -22 382H22C54 392 68 430 58 492Z"/>
    <path class="paper" d="M-20 380H20L30 440L0 470L-30 440Z"/>
    <circle class="brass" cx="40" cy="412" r="5"/>
    <path class="wood" d="M-78 540H-66L-70 608H-76ZM86 540H98L96 608H90Z"/>
    <path
      class="cloth"
      d="M-88 486H108L114 552q-13 14 -26 0q-13 14 -26 0q-13 14 -26 0q-13 14 -26 0q-13 14 -26 0q-13 14 -26 0q-13 14 -26 0q-13 14 -26 0Z"
    />
    <path class="hem" d="M-90 538H110"/>
    <g transform="translate(0 484)"><Dish course={@course} left={1.0 - @progress}/></g>
    <EatingArm course={@course} progress={@progress}/>
    <path class="coat" d="M-27 320L-32 254Q0 246 32 254L27 320Z"/>
    <path class="brass" d="M-28 302H28L27 316H-27Z"/>
    <path class="glint" d="M-20 262L-18 292"/>
  </g>
}

view Dish(course: Course, left: F64) {
  <g transform="translate(0 -6) scale({0.35 + 0.65 * left})">
    match course {
      :oysters => <path class="pewter" d="M-36 0q12 -22 24 0q12 -22 24 0q12 -22 24 0Z"/>
      :soup => <path class="glint" d="M-12 -22q-7 -8 0 -15t0 -15M12 -22q-7 -8 0 -15t0 -15"/>
      :chop => <path class="wood" d="M-30 0q-2 -24 24 -20q14 3 20 10l20 -12l4 7l-20 15Z"/>
      :pie => <path class="brass" d="M-30 0V-10L26 -24L30 0Z"/>
      :coffee => {}
    }
  </g>
  if course == :soup {
    <path class="pewter" d="M-30 -22H30Q26 -4 0 -4Q-26 -4 -30 -22Z"/>
  }
  <path class="paper" d="M-42 -7H42L30 1H-30Z"/>
}

// He takes two mouthfuls of each course.
view EatingArm(course: Course, progress: F64) {
  live lift = (1.0 - (progress * 2.0 * tau).cos()) / 2.0
  live wrist = point(34, 464).mix(point(40, 394), @lift)

  <path class="sleeve" d="M46 408L80 452L{@wrist.x + 10.0} {@wrist.y + 4.0}"/>
  <g class="eating-hand" transform="translate({@wrist.x} {@wrist.y}) rotate({@lift * 24.0})">
    match course {
      :coffee => <path class="paper" d="M-40 -11H-8Q-8 12 -24 12Q-40 12 -40 -11Z"/>
      :soup => <path class="pewter" d="M0 -2H-22q-18 -10 -18 2t18 2H0Z"/>
      else => <path class="pewter" d="M0 -2H-22L-26 -6H-40V6H-26L-22 2H0ZM-40 0H-29"/>
    }
    <circle class="skin" r="10"/>
  </g>
}

// This takes no parameters and reads no state, so his expression can't change. It's drawn over the
// tape, as is the hand that holds that.
pub view Face() {
  <g class="inked face" transform={seat}>
    <path class="skin" d="M-29 338q-10 -2 -8 10t10 8ZM29 338q10 -2 8 10t-10 8Z"/>
    <path class="skin" d="M-28 320H28L32 362Q30 390 0 390Q-30 390 -32 362Z"/>
    <path class="paper fine" d="M-22 341H-6Q-14 352 -22 341ZM6 341H22Q14 352 6 341Z"/>
    <path class="line" d="M-23 341H-5M5 341H23M-22 332H-7M7 332H22M-7 379H7"/>
    <path class="pupils" d="M-14 343v0.1M14 343v0.1"/>
    <path class="pewter" d="M0 360Q-20 356 -28 375Q-10 377 0 368Q10 377 28 375Q20 356 0 360Z"/>
    <path class="skin fine" d="M-3 344Q-11 363 0 363Q11 363 3 344"/>
    <path class="coat" d="M-48 312Q0 322 48 312Q46 324 30 325H-30Q-46 324 -48 312Z"/>
    <path class="skin" d="M-112 416q-2 -14 8 -14q4 0 4 8q10 0 10 9t-11 9t-11 -12Z"/>
  </g>
}
