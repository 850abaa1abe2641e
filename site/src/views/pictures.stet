// The drawings of the tools.
import ../rules/kinds { Picture }

// A drawing has one SVG path for each material, from back to front.
type Layers { wire: Text = "", wood: Text = "", steel: Text = "", paint: Text, rubber: Text = "" }

pub view ToolPicture(picture: Picture) {
  live drawing = layers(picture)

  <svg class="picture paint-{Int(picture) % 5}" viewBox="0 0 64 64" aria-hidden="true">
    <path class="wire" d={@drawing.wire}/>
    <path class="wood" d={@drawing.wood}/>
    <path class="steel" d={@drawing.steel}/>
    <path class="paint" d={@drawing.paint}/>
    <path class="rubber" d={@drawing.rubber}/>
  </svg>
}

fn layers(picture: Picture) -> Layers {
  match picture {
    :toolbox => Layers {
      wire: "M23 21v-7h18v7",
      paint: "M5 27l5-7h44l5 7v25H5z",
      rubber: "M5 31h54v2H5zM15 28h6v10h-6zM43 28h6v10h-6z",
    }
    :drill => Layers {
      steel: "M1 18h11v3H1z",
      paint: "M20 10h30a9 9 0 0 1 0 18h-3l3 19H37l-2-19H20z",
      rubber: "M11 15l9-2v13l-9-2zM30 46h24v10H30zM31 28h4l1 7h-4zM44 15h9v1h-9zM44 21h9v1h-9z",
    }
    :saw => Layers {
      wire: "M30 17l6-9h14l9 12-9 9",
      steel: "M51 38 47 39 49 47 45 46 43 54 40 52 35 58 33 55 25 58 25 54 17 54 19 51 11 47 14 44 9 38 13 37z",
      paint: "M8 38a22 22 0 0 1 44 0z",
      rubber: "M3 39h56v3H3zM25 33a5 5 0 1 0 10 0a5 5 0 1 0-10 0",
    }
    :sander => Layers {
      wire: "M40 16q14-2 18-10",
      wood: "M44 32l17-4v15l-17-3zM4 51h44v4H4z",
      paint: "M18 22h16l2 8 8 4v11H8V34l8-4z",
      rubber: "M11 21c0-12 30-12 30 0zM5 46h42v4H5z",
    }
    :hammer => Layers {
      wood: "M29 17h6l1 43h-8z",
      steel: "M13 7h8v3h4l2-3h11c9 0 14 6 16 13-5-4-10-6-16-5v5H27l-2-3h-4v3h-8z",
      paint: "M27 42h10v19H27z",
    }
    :wrench => Layers {
      steel: "M26 3v11l6 3 6-3V3a13 13 0 0 1-1 23v14H27V26a13 13 0 0 1-1-23z",
      paint: "M26 34h12v22a6 6 0 0 1-12 0z",
      rubber: "M31 55a1 1 0 1 0 2 0a1 1 0 1 0-2 0",
    }
    :ladder => Layers {
      wire: "M40 10l15 49",
      steel: "M21 9h5L13 61H8zM37 9h5l-5 52h-5zM23 20h13v4H22zM20 33h14v4H19zM17 46h16v4H16z",
      paint: "M18 3h27v8H18z",
      rubber: "M8 57h6v4H7zM32 57h6v4h-6z",
    }
    :roller => Layers {
      wire: "M50 13h7v15H32v12",
      wood: "M28 38h8v20a4 4 0 0 1-8 0z",
      paint: "M11 5h36q4 0 4 4v8q0 4-4 4H11q-4 0-4-4V9q0-4 4-4z",
    }
    :washer => Layers {
      wire: "M13 22V6h16v16M35 44c10 20 22 12 19-4",
      steel: "M52 5h4v26h-4z",
      paint: "M12 19h18q6 0 6 6v28H6V25q0-6 6-6z",
      rubber: "M50 29h8v12h-8zM17 31a4 4 0 1 0 8 0a4 4 0 1 0-8 0M5 54a5 5 0 1 0 10 0a5 5 0 1 0-10 0M27 54a5 5 0 1 0 10 0a5 5 0 1 0-10 0",
    }
    :mower => Layers {
      wire: "M38 40L52 9h9",
      wood: "M42 35l18-3v15H42z",
      steel: "M14 27h18v10H14z",
      paint: "M3 49c0-10 5-14 12-14h27v14z",
      rubber: "M17 23h12v4H17zM7 51a5 5 0 1 0 10 0a5 5 0 1 0-10 0M32 50a6 6 0 1 0 12 0a6 6 0 1 0-12 0",
    }
    :wheelbarrow => Layers {
      wire: "M13 46l31-9 17-14M43 38l4 15h5",
      wood: "M11 22c6-14 26-14 33 0z",
      paint: "M3 21h47l-6 16-25 3z",
      rubber: "M6 48a7 7 0 1 0 14 0a7 7 0 1 0-14 0",
    }
    :spade => Layers {
      wire: "M25 4h14v5l-7 7-7-7z",
      wood: "M29 15h6v26h-6z",
      steel: "M21 39h22v12q-2 8-11 11-9-3-11-11z",
      paint: "M28 32h8v10l-4 5-4-5z",
    }
    :axe => Layers {
      wood: "M24 3h7c0 22-3 34 1 58h-9c-2-22 2-34 1-58z",
      steel: "M44 5l6-2q7 13 0 26l-6-4z",
      paint: "M19 8h15q6 0 10-3v20q-4-5-10-5H19z",
    }
    :tent => Layers {
      wire: "M2 54h60",
      wood: "M24 13l22 3 15 37H42z",
      paint: "M24 13l20 40H4z",
      rubber: "M24 29l8 24H16z",
    }
  }
}
