// The balloons' names and emblems. The emblems tell them apart without the help of color.

// Each emblem is an SVG path about 20 across, centered on the origin.
pub table Crew | title: Str | style: Literal | emblem: Str {
  ruby         | "Ruby"     | "ruby"         | "M0-10 8 0 0 10-8 0Z"
  sol          | "Sol"      | "sol"          | "M0-10 2.5-6.1 7.1-7.1 6.1-2.5 10 0 6.1 2.5 7.1 7.1 2.5 6.1 0 10-2.5 6.1-7.1 7.1-6.1 2.5-10 0-6.1-2.5-7.1-7.1-2.5-6.1Z"
  luna         | "Luna"     | "luna"         | "M2-9A9 9 0 1 0 8.5 4A8 8 0 0 1 2-9Z"
  nova         | "Nova"     | "nova"         | "M0-10 2.9-3.6 9.8-2.8 4.7 1.9 6 8.8 0 5.3-6 8.8-4.7 1.9-9.8-2.8-2.9-3.6Z"
}

// The balloon at this place in a fleet.
pub fn crew(id: Int) -> Crew { Crew.all[id] }
