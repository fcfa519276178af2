// Each piece's top is drawn exactly where it can be landed on, and its side hangs below that.
import ../rules/piece { Kind, Piece }
import ./picture { project }
import ./shapes { corner_radius, radii, rim_width, side_height }
import ./shapes { stack_border, stack_flare, stack_height, stack_inset }

data Paint { top: Literal, side: Literal }

table paint_of(kind: Kind) -> Paint {
  :start or :finish => Paint { top: "#5b6b9e", side: "#404d78" }
  :mat              => Paint { top: "#4f9be0", side: "#3373b3" }
  :bench            => Paint { top: "#b9733a", side: "#8a5026" }
  :vault            => Paint { top: "#a1513c", side: "#7a3929" }
  :drum             => Paint { top: "#f0785a", side: "#c4523a" }
  :hoop             => Paint { top: "#fff3c9", side: "#e0433f" }
  :charged          => Paint { top: "#8a63e8", side: "#6142b5" }
}

pub view Apparatus(piece: Piece, has_star: Bool) {
  paint = paint_of(piece.kind)
  (rx, ry) = radii(piece.kind)

  <g class="piece" data-kind={piece.kind.name} transform="translate({project(piece.center).svg()})">
    match piece.kind {
      :bench => <BenchLegs rx={rx} ry={ry}/>
      :vault => <VaultStack rx={rx} ry={ry}/>
      else => {}
    }
    match piece.kind {
      :hoop => <Hoop rx={rx} ry={ry} paint={paint}/>
      :drum | :charged => <Disc rx={rx} ry={ry} height={side_height(piece.kind)} paint={paint}/>
      else => <Slab rx={rx} ry={ry} height={side_height(piece.kind)} paint={paint}/>
    }
    match piece.kind {
      :start => <text class="lettering" y="74">"START"</text>
      :finish => <FinishMarkings/>
      :charged => <path class="bolt" d="M22-36L-38 6h30L-22 36L38-8H8z"/>
      else => {}
    }
    if has_star {
      <path class="star" d="M0-52l7 15l16 2l-12 11l3 16l-14-8l-14 8l3-16l-12-11l16-2z"/>
    }
  </g>
}

view Slab(rx: F64, ry: F64, height: F64, paint: Paint) {
  <g transform="translate({-rx} {-ry})">
    <rect class="shadow" x="6" y={height + 6.0} width={rx * 2.0} height={ry * 2.0} rx="12"/>
    <rect width={rx * 2.0} height={ry * 2.0 + height} rx={corner_radius} fill={paint.side}/>
    <rect class="top" width={rx * 2.0} height={ry * 2.0} rx={corner_radius} fill={paint.top}/>
    <rect class="stitches" x="8" y="7" width={rx * 2.0 - 16.0} height={ry * 2.0 - 14.0} rx="6"/>
  </g>
}

view Disc(rx: F64, ry: F64, height: F64, paint: Paint) {
  <ellipse class="shadow" cx="6" cy={height + 6.0} rx={rx} ry={ry}/>
  <path d="M{-rx} 0v{height}a{rx} {ry} 0 0 0 {rx * 2.0} 0V0z" fill={paint.side}/>
  <ellipse class="top" rx={rx} ry={ry} fill={paint.top}/>
  <ellipse class="stitches" rx={rx - 9.0} ry={ry - 7.0}/>
}

view Hoop(rx: F64, ry: F64, paint: Paint) {
  <ellipse class="shadow" cx="2" cy="5" rx={rx + 3.0} ry={ry + 2.0}/>
  <ellipse
    class="top"
    rx={rx}
    ry={ry}
    fill={paint.top}
    stroke={paint.side}
    stroke-width={rim_width}
  />
  <ellipse
    rx={rx}
    ry={ry}
    fill="none"
    stroke="#fff"
    stroke-width={rim_width}
    stroke-dasharray="9 26"
  />
}

view BenchLegs(rx: F64, ry: F64) {
  <rect class="shadow" x={6.0 - rx} y={ry} width={rx * 2.0} height="34" rx="10"/>
  <path d="M{28.0 - rx} {ry}v32M{rx - 28.0} {ry}v32" stroke="#74411d" stroke-width="16"/>
}

view VaultStack(rx: F64, ry: F64) {
  (head, foot) = (rx - stack_inset, rx - stack_inset + stack_flare)

  <rect class="shadow" x={-rx} width={rx * 2.0 + 14.0} height={ry + 58.0} rx="10"/>
  <path
    d="M{-head} {ry}H{head}L{foot} {ry + stack_height}H{-foot}z"
    fill="#d9a05e"
    stroke="#a9713a"
    stroke-width={stack_border}
  />
  <path d="M{-rx} {ry + 32.0}H{rx}" stroke="#a9713a" stroke-width="2"/>
  <path d="M-14 {ry + 22.0}h28m-28 20h28" stroke="#74411d" stroke-width="6" stroke-linecap="round"/>
}

view FinishMarkings() {
  <path
    d="M-106-84V84M-92-70V84"
    stroke="#fff"
    stroke-width="14"
    stroke-dasharray="14"
    opacity="0.8"
  />
  <text class="lettering" x="16" y="74">"FINISH"</text>
}
