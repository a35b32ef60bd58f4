// A hidden address that a listing's words, link or file names would give away.
import server/scenarios { Peers, wait, write_file }
import ./helpers/commands { start_worker, status_of, sync }
import ./helpers/office { Sheet, save_home, save_photo }
import ./helpers/portals { Portals }
import ./helpers/setups { with_north }

with scenarios, Peers = Portals {}

const villa_rosa = Sheet { street: "Villa Rosa Via Roma 12", town: "Como", is_hidden: true }

const sonnenschein = Sheet {
  street: "Haus Sonnenschein Mühlstraße 5",
  town: "Trier",
  is_hidden: true,
}

const jianguo = Sheet { street: "朝阳区建国路88号", town: "北京", is_hidden: true }

test "a live home is withdrawn at the next scan if its words come to give its address away" {
  with_north(1, () => {
    save_home("barn", Sheet { description: "On Mill Lane" })
    _ = start_worker()
    expect Peers.take_events("north") == "photo front, barn at 100"

    // A photo that's missing as well mustn't turn this into a typing mistake.
    photos: List<Text> = [each("front.jpg", "lost.jpg")]
    save_home("barn", Sheet { description: "On Mill Lane", is_hidden: true, photos })
    Peers.is_street_secret = true
    wait(1.5s)
    expect Peers.take_events("north") == "barn withdrawn"
  })
}

test "the names of files don't give a hidden address away" {
  with_north(1, () => {
    Peers.is_street_secret = true
    save_photo("12 Mill Lane.jpg", "front")
    contents = """
      \{"status": "for_sale", "title": "barn", "price": 100, "photos": ["12 Mill Lane.jpg"],
       "address": \{"street": "12 Mill Lane", "town": "Ely", "is_hidden": true\}\}
      """
    write_file("agency/listings/12-mill-lane.json", contents)
    _ = start_worker()
    expect Peers.showing("north") == "barn at 100"
  })
}

test "a hidden number and road aren't sent when something stands before them in the street" {
  with_north(5, () => {
    street = each("Rose Cottage 12 Mill Lane", "Flat 2 12 Mill Lane", "Rose Cottage\n12 Mill Lane")
    hidden = Sheet { street, is_hidden: true }
    viewings = "Viewings at 12 Mill Lane on Saturday."
    save_home("a", Sheet { ..hidden, description: viewings })
    save_home("b", Sheet { ..hidden, description: "A home on Mill Lane" })
    save_home("c", Sheet { ..hidden, description: "A bright flat with 2 bedrooms." })
    save_home("d", Sheet { ..hidden, description: "A cottage with a rose garden." })
    save_home("e", Sheet { street, description: viewings })
    sync()
    expect Peers.showing("north") == "c at 100, d at 100, e at 100"
    for id in ["a", "b"] {
      expect status_of(id)
        == "north not live: its title, description or town gives away its hidden address"
    }
  })
}

test "a home whose hidden street ends with its town is published, without the street" {
  with_north(5, () => {
    Peers.is_street_secret = true
    hidden = Sheet { street: "12 Mill Lane, Ely", postcode: "CB7 4AA", is_hidden: true }
    save_home("a", Sheet { ..hidden, description: "Oak beams." })
    save_home("b", Sheet {
      ..hidden,
      street: "12 Mill Lane, ELY",
      description: "In the heart of Ely.",
    })

    save_home("c", Sheet { ..hidden, description: "On Mill Lane." })
    save_home("d", Sheet { ..hidden, street: "3 Ely Road, Ely", description: "On Ely Road." })
    sync()
    expect Peers.showing("north") == "a at 100, b at 100"
    for _, body in Peers.sites["north"].adverts {
      expect body.details.town == "Ely"
      expect body.details.street is none and body.details.postcode is none
    }

    for id in ["c", "d"] {
      expect status_of(id)
        == "north not live: its title, description or town gives away its hidden address"
    }
  })
}

test "a hidden address isn't sent when its words are divided differently" {
  (street, description) = each(
    ("12 King's Road", "Viewings at 12 Kings Road."),
    ("12 Mill Lane", "For your sat nav: CB7 4AA"),
    ("12 Mill Lane", "See 12MillLane.example"),
    ("12 Broadway", "Viewings at №12 Broadway."),
    ("南京路12号", "位于南京路12号的公寓"),
  )
  with_north(1, () => {
    save_home("barn", Sheet { street, postcode: "CB74AA", is_hidden: true, description })
    sync()
    expect Peers.take_events("north") == ""
    expect status_of("barn").ends_with("gives away its hidden address")
  })
}

test "a hidden road isn't sent with the number that follows it" {
  sheet = each(
    Sheet { ..villa_rosa, description: "Visite in Via Roma 12." },
    Sheet { ..sonnenschein, description: "Besichtigung in der Mühlstraße 5 am Samstag." },
    Sheet {
      street: "ul. Długa 12",
      town: "Gdańsk",
      is_hidden: true,
      title: "Mieszkanie: Długa 12",
    },
    Sheet {
      street: "فيلا الورد، شارع النيل 12",
      town: "الجيزة",
      is_hidden: true,
      description: "المعاينة في شارع النيل 12",
    },
    Sheet { ..jianguo, description: "位于建国路88号" },
    Sheet { ..jianguo, street: "建国路88号，3单元", description: "位于建国路88号，交通便利。" },
    Sheet { ..sonnenschein, tour: "https://v.example/M%C3%BChlstra%C3%9Fe-5" },
    Sheet {
      ..villa_rosa,
      street: "Villa Rosa Via Roma 12, Como",
      tour: "https://v.example/via-roma-12",
    },
  )
  part = if sheet.tour is none { "title, description or town" } else { "tour link" }
  why = "its {part} gives away its hidden address"
  with_north(2, () => {
    save_home("barn", villa_rosa)
    sync()
    for id in ["barn", "flat"] { save_home(id, sheet) }
    expect status_of("barn") == "north live at 100: to be withdrawn, because {why}"
    expect status_of("flat") == "north not live: {why}"
    sync()
    expect Peers.take_events("north") == "photo front, barn at 100, barn withdrawn"
  })
}

test "a home is published if only its number, its road's last word or its town is named" {
  sheet = each(
    Sheet { ..jianguo, description: "面积88平方米" },
    Sheet { ..villa_rosa, tour: "https://v.example/watch/12" },
    Sheet { ..villa_rosa, town: "Frascati", description: "A 12 km da Roma." },
    Sheet { ..villa_rosa, town: "Orvieto", description: "Roma 120 km." },
    Sheet {
      street: "12 Mill Lane Dublin 4",
      town: "Dublin 4",
      is_hidden: true,
      description: "In the heart of Dublin 4.",
    },
    Sheet {
      street: "Rose Cottage 12 Mill Lane",
      is_hidden: true,
      description: "A cottage 12 miles from Cambridge.",
    },
    Sheet { ..villa_rosa, is_hidden: false, description: "Visite in Via Roma 12." },
  )
  with_north(1, () => {
    save_home("barn", sheet)
    sync()
    expect Peers.showing("north") == "barn at 100"
  })
}

test "a home is kept off while its link gives away its hidden address" {
  with_north(1, () => {
    sheet = Sheet { tour: "https://video.example/12%20Mill%20Lane", is_hidden: each(false, true) }
    save_home("barn", Sheet { ..sheet, tour: if sheet.is_hidden { none } else { sheet.tour } })
    _ = start_worker()
    expect Peers.take_events("north") == "photo front, barn at 100"

    // Either the link is new, or the hiding is. A missing photo doesn't make it a typing mistake.
    Peers.is_street_secret = true
    save_home("barn", Sheet { ..sheet, is_hidden: true, photos: [each("front.jpg", "lost.jpg")] })
    wait(1.5s)
    expect Peers.take_events("north") == "barn withdrawn"
    expect status_of("barn") == "north not live: its tour link gives away its hidden address"
    wait(1m)
    expect Peers.take_events("north") == ""

    save_home("barn", Sheet { is_hidden: true, tour: "https://video.example/v/81" })
    wait(5s)
    expect Peers.tours_shown("north") == ["https://video.example/v/81"]
    expect Peers.showing("north") == "barn at 100"
  })
}
