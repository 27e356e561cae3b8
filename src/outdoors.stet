// The places beyond the school. They're put together at random, so that the town differs each time
// the foam comes round to it. Each keeps between x = 100 and x = 1380, clear of the joins.
import markup
import random { Rng }
import ./craft
import ./lettering

// Muted, so that the foam stands out in front of them.
const paints: List<Text> = ["#d9a08c", "#e6cd96", "#9db8a6", "#b3a3c4", "#8fabc4", "#d8b0b8"]
const leaves: List<Text> = ["#7ba578", "#92b57d", "#669478", "#c9ab6a"]
const trim = "#f3ead2"
const glass = "#d5e8ec"
const slate = "#6c6a80"

fn one_of(choices: [Text], edit rng: Rng) -> Text {
  rng.choice(choices) else panic("there's always a choice")
}

// Puts a drawing, whose origin is the middle of its foot, on the page.
fn stand(drawing: Html, x: Int, y: Int = 800, percent: Int = 100) -> Html {
  "<g transform='translate({x} {y}) scale({(F64(percent) / 100.0).to_fixed(2)})'>{drawing}</g>\n"
}

fn sign(text: Str, y: Int, size: Int, color: Str) -> Html {
  lettering.write(text, -lettering.width(text, size) / 2, y, size, color)
}

pub fn sky(edit rng: Rng) -> Html {
  sun: Html = "<circle r='62' fill='#f6e3a1'/><circle r='46' fill='#f8d571'/>"
  cloud: Html = "<path d='M-80 0a24 24 0 0 1 16-42a38 38 0 0 1 70-16a30 30 0 0 1 50 18a21 21 0 0 1 18 40z' fill='#e9f3f4'/>"
  var things: List<Html> = [stand(sun, rng.between(260, 1250), rng.between(200, 250))]
  for x in [290, 600, 910, 1210] {
    things.push(stand(cloud, x + rng.between(-50, 50), rng.between(200, 340), rng.between(65, 125)))
  }

  craft.raised(Html.join(things))
}

fn tree(edit rng: Rng) -> Html {
  """
    <path d="M-11 0l3-150h16l3 150z" fill="#85664f"/>
    <path d="M-52-120a42 42 0 0 1-18-72a46 46 0 0 1 44-56a42 42 0 0 1 72 14a44 44 0 0 1 30 68a38 38 0 0 1-46 48a60 60 0 0 1-82-2z" fill="{one_of(leaves, edit rng)}"/>
    <path d="M-3-100v-46l-24-26 4-4 24 22 20-38 5 3-22 44v45z" fill="#85664f"/>
    """
}

fn car(paint: Str) -> Html {
  """
    <path d="M-88-18v-26q0-12 14-14l12-2 20-32h66l26 32 28 5q10 2 10 14v23z" fill="{paint}"/>
    <path d="M-50-60l14-24h26v24zM-2-60v-24h22l19 24z" fill="{glass}"/><path d="M78-50h10v10H78z" fill="#fff4c2"/>
    <g fill="{trim}" stroke="#474257" stroke-width="11"><circle cx="-50" cy="-17" r="12"/><circle cx="52" cy="-17" r="12"/></g>
    """
}

fn lamp_post() -> Html {
  """
    <path d="M-7 0l4-250h6l4 250zM-20-282l20-16 20 16z" fill="{slate}"/><path d="M-15-282h30l-6 34h-18z" fill="#fff4c2"/>
    """
}

pub fn car_park(edit rng: Rng) -> Html {
  var back = List<Html>(), front = List<Html>(), railings = "M200 712H1370M200 780H1370"
  for x in 210..1370 by 24 { railings.add("M{x} 694V798") }
  for x in [330, 720, 1220] {
    back.push(stand(tree(edit rng), x, 798, rng.between(120, 160)))
  }

  back.push("<path d='{railings}' stroke='{slate}' stroke-width='4'/>")
  front.push(
    stand(
      """
        <path d="M-4 0v-270h8V0z" fill="{slate}"/><rect x="-42" y="-350" width="84" height="104" rx="8" fill="#5f86b8"/>
        {sign("P", -280, 66, trim)}{sign("STAFF ONLY", -258, 11, trim)}
        """,
      960,
    )
  )
  for bay in 0..5 {
    x = 320 + bay * 226
    front.push("<path d='M{x + 106} 802h5l16 46h-6z' fill='{trim}'/>")
    if bay != 2 {
      front.push(stand(car(one_of(paints, edit rng)), x, 830, 108))
    }
  }

  "{craft.raised(Html.join(back))}{craft.raised(Html.join(front))}"
}

fn windows(storeys: Int) -> Html {
  var frames = "", panes = ""
  for storey in 1..=storeys {
    for x in [-70, 20] {
      y = -150 - storey * 100
      frames.add("M{x} {y}h50v66h-50z")
      panes.add("M{x + 5} {y + 5}h40v26h-40zM{x + 5} {y + 35}h40v26h-40z")
    }
  }

  "<path d='{frames}' fill='{trim}'/><path d='{panes}' fill='{glass}'/>"
}

fn shop(name: Str, paint: Str, edit rng: Rng) -> Html {
  storeys = rng.between(1, 3)
  top = -180 - storeys * 100
  stripe = one_of(["#c4574d", "#5d9c7c", "#5f86b8"], edit rng)
  var awning = List<Html>()
  for number in 0..8 {
    cloth = if number % 2 == 0 { stripe[..] } else { trim }
    awning.push("<path d='M{number * 24 - 96} -134h24v24a12 12 0 0 1-24 0z' fill='{cloth}'/>")
  }

  """
    <path d="M-102 0V{top}h204V0z" fill="{paint}"/><path d="M-106 {top}h212v-14h-212z" fill="{slate}"/>{windows(storeys)}
    <path d="M-88-20v-96H28v96z" fill="{glass}"/><path d="M42 0v-116h46V0zM-96-170h192v34H-96z" fill="{slate}"/>
    {sign(name, -146, 18, trim)}{awning}
    """
}

pub fn high_street(edit rng: Rng) -> Html {
  var names =
    "VINEGAR & CO|MOPS|BAKERY|WELLIES|LAUNDRETTE|BOOKS|CHIPS|TOWELS|CAFE".split('|').list()
  var colors = copy paints, things = List<Html>()
  rng.shuffle(edit names)
  rng.shuffle(edit colors)
  for at in 0..6 {
    things.push(craft.raised(stand(shop(names[at], colors[at], edit rng), 215 + at * 209)))
  }

  things.push(craft.raised("{stand(lamp_post(), 528, 822)}{stand(lamp_post(), 1155, 822)}"))
  Html.join(things)
}

fn house(edit rng: Rng) -> Html {
  """
    <path d="M40-320v-76h26v96z" fill="#b5796a"/><path d="M-96 0v-276H96V0z" fill="{one_of(paints, edit rng)}"/>
    <path d="M-112-272L0-384l112 112z" fill="{one_of([slate, "#b5796a"], edit rng)}"/>{windows(1)}
    <path d="M-72-50v-76h70v76zM16 0v-132h60V0z" fill="{trim}"/><path d="M-67-55v-66h28v66zM-35-55v-66h28v66z" fill="{glass}"/>
    <path d="M22 0v-126h48V0z" fill="{one_of(["#c4574d", "#5d9c7c", "#5f86b8"], edit rng)}"/><circle cx="62" cy="-60" r="3.5" fill="#f0cf73"/>
    """
}

pub fn avenue(edit rng: Rng) -> Html {
  var things = List<Html>()
  for x in [410, 740, 1070] {
    things.push(stand(tree(edit rng), x, 798, rng.between(95, 150)))
  }

  for x in [245, 575, 905, 1235] {
    things.push(stand(house(edit rng), x, 800, rng.between(90, 110)))
  }

  craft.raised(Html.join(things))
}

pub fn park(edit rng: Rng) -> Html {
  bandstand: Html = """
    <path d="M-120 0v-44h240V0z" fill="#b5796a"/><path d="M-108-44v-160h9v160zM-40-44v-160h9v160zM31-44v-160h9v160zM99-44v-160h9v160zM-104-92h208v6h-208z" fill="{trim}"/>
    <path d="M-136-196q96-34 136-104 40 70 136 104a17 15 0 0 1-34 0 17 15 0 0 1-34 0 17 15 0 0 1-34 0 17 15 0 0 1-34 0 17 15 0 0 1-34 0 17 15 0 0 1-34 0 17 15 0 0 1-34 0 17 15 0 0 1-34 0z" fill="#6f9ca0"/><circle cy="-304" r="9" fill="#f0cf73"/>
    """
  notice: Html = """
    <path d="M-4 0v-70h8V0z" fill="#85664f"/><path d="M-62-116h124v52H-62z" fill="{trim}"/>
    {sign("KEEP OFF", -94, 17, slate)}{sign("THE GRASS", -74, 17, slate)}
    """
  var things = List<Html>(), spot = rng.between(1, 3)
  for at in 0..5 {
    x = 250 + at * 245
    things.push(
      if at == spot {
        stand(bandstand, x, 808, 110)
      } else {
        stand(tree(edit rng), x, 808, rng.between(110, 155))
      }
    )
  }

  things.push(stand(notice, 1105, 830))
  craft.raised(Html.join(things))
}

pub fn harbour(edit rng: Rng) -> Html {
  bay: Html = """
    <path d="M100 798c50-24 150-30 110-60s-20-78 190-78h780c190 0 190 50 150 76s20 44 44 62z" fill="#6fa3c0"/>
    <path d="M250 772q12 12 24 0q12 12 24 0M450 690q12 12 24 0q12 12 24 0M740 776q12 12 24 0q12 12 24 0M1030 700q12 12 24 0q12 12 24 0M1060 760q12 12 24 0q12 12 24 0" fill="none" stroke="{glass}" stroke-width="3"/>
    """
  lighthouse: Html = """
    <path d="M-52 0l22-330h60L52 0z" fill="{trim}"/><path d="M-48-60l4-60h88l4 60zM-39-190l4-60h70l4 60z" fill="#c4574d"/>
    <path d="M-22-330v-48h44v48z" fill="#fff4c2"/><path d="M-42-326v-12h84v12zM-32-376l32-32 32 32z" fill="{slate}"/>
    """
  var things: List<Html> = [bay]
  for x in [340, 620, 900] {
    things.push(
      stand(
        """
          <path d="M-6-36v-190L-84-36z" fill="{trim}"/><path d="M4-36v-160l84 160z" fill="{one_of(paints, edit rng)}"/>
          <path d="M-96-28H100L68 6H-72z" fill="{one_of([slate, "#c4574d", "#85664f"], edit rng)}"/><path d="M-3-28v-206h4v206z" fill="#85664f"/>
          """,
        x + rng.between(-30, 30),
        rng.between(690, 765),
        rng.between(75, 125),
      )
    )
  }

  things.push(stand(lighthouse, 1220, 804, 115))
  for x in 200..1150 by 180 {
    things.push(stand("<path d='M-10 0v-26h-6v-10h32v10h-6V0z' fill='{slate}'/>", x, 812))
  }

  craft.raised(Html.join(things))
}
