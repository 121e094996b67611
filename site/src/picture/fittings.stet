// The pipes, shafts, wires and machines that the inventions add to the house.
import ../rules/inventions { Invention }

pub view Fittings(fitted: [Invention]) {
  for invention in fitted {
    <g class="fitting {invention.name}"><Fitting invention={invention}/></g>
  }
}

view Fitting(invention: Invention) {
  match invention {
    :taps => <Pipe
      course="M824 630V572H635V260M842 460H258M842 360H258M842 260H258"
      color="#3d86c6"
    />
    :dumbwaiter => <Dumbwaiter/>
    :boiler => <Boiler/>
    :electric_light => <Wiring/>
    :lift => <LiftShaft/>
    :telephones => <TelephonePole/>
    :radiators => <Pipe course="M228 596H136V240M136 572H964V240" color="#e0913a"/>
    :vacuum => <Vacuum/>
    :washer => <Washer/>
    :refrigerator => <Refrigerator/>
  }
}

view Pipe(course: Str, color: Literal) {
  <path
    class="run"
    d={course}
    pathLength="1"
    fill="none"
    stroke={color}
    stroke-width="3"
    stroke-linejoin="round"
  />
}

view Dumbwaiter() {
  <rect x="450" y="196" width="19" height="464" fill="#7a5738"/>
  <path d="M459.5 200V640" stroke="#e6d3a3" stroke-width="1.5"/>
  <circle cx="459.5" cy="200" r="6" fill="#3a2f28" stroke="#e2bd5c" stroke-width="2"/>
  for y in [218, 318, 418, 618] {
    <rect x="452" y={y} width="15" height="20" fill="#33241a" stroke="#e2bd5c" stroke-width="1.5"/>
  }
}

view Boiler() {
  <Pipe course="M254 590V578H474V264M254 464H846M254 364H846M254 264H846" color="#cf4a35"/>
  <path d="M226 659V606q0-18 28-18t28 18v53z" fill="#b8673a"/>
  <path d="M226 610h56M226 628h56" stroke="#7d3f1f" stroke-width="3" stroke-dasharray="2 4"/>
  <rect
    x="242"
    y="638"
    width="24"
    height="16"
    rx="3"
    fill="#f5a030"
    stroke="#2b211c"
    stroke-width="3"
  />
  <circle cx="254" cy="603" r="7" fill="#fffaf0" stroke="#e2bd5c" stroke-width="2"/>
  <path d="M254 603l4-4" stroke="#a8322a" stroke-width="1.5"/>
}

view Wiring() {
  <path
    class="run"
    d="M194 596V568H626V168M250 168H850M250 269H850M250 369H850M240 469H720"
    pathLength="1"
    fill="none"
    stroke="#f0c020"
    stroke-width="2"
  />
  <rect
    x="178"
    y="590"
    width="32"
    height="28"
    rx="2"
    fill="#2f3945"
    stroke="#e2bd5c"
    stroke-width="1.5"
  />
  <path d="M197 593l-9 13h6l-2 9l9-13h-6z" fill="#f6d44a"/>
}

view LiftShaft() {
  <rect x="582" y="166" width="44" height="494" fill="#3c3a3a" opacity="0.28"/>
  <path d="M583 166V660M625 166V660" stroke="#a67f33" stroke-width="3"/>
  <path d="M601 180V660M607 180V660" stroke="#3a2f28" stroke-width="1"/>
  <circle cx="604" cy="178" r="10" fill="#3a2f28" stroke="#e2bd5c" stroke-width="3"/>
}

view TelephonePole() {
  <path d="M1010 556V330M994 342h32M997 356h26" stroke="#5a3a24" stroke-width="4"/>
  <path
    d="M980 300q8 36 18 40q50 26 102 6M980 320q6 30 20 34q50 28 100 8"
    fill="none"
    stroke="#2b241d"
  />
}

view Vacuum() {
  <path d="M776 652l12-44h6" fill="none" stroke="#3a3f45" stroke-width="2.5"/>
  <ellipse cx="788" cy="634" rx="6" ry="15" fill="#a8322a" transform="rotate(14 788 634)"/>
  <path d="M764 659q0-10 12-10t10 10z" fill="#aab2ba"/>
}

view Washer() {
  <path d="M922 646v13M956 646v13M926 612v-9h26v9" fill="none" stroke="#66707a" stroke-width="4"/>
  <rect
    x="916"
    y="612"
    width="46"
    height="38"
    rx="7"
    fill="#dcebe0"
    stroke="#66707a"
    stroke-width="2"
  />
  <circle cx="939" cy="631" r="11" fill="#7fb2d6" stroke="#66707a" stroke-width="2.5"/>
}

view Refrigerator() {
  <rect x="426" y="603" width="18" height="11" rx="3" fill="#dfe5e8" stroke="#8c969d"/>
  <rect
    x="421"
    y="613"
    width="28"
    height="45"
    rx="3"
    fill="#fdfefe"
    stroke="#8c969d"
    stroke-width="1.5"
  />
  <path d="M426 628v10" stroke="#66707a" stroke-width="2.5"/>
}
