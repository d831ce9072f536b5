// Drawings of a model. They're all to one scale, so that sizes can be compared by eye.
import ../laptop { Kind, Laptop }

pub view Thumbnail(model: Laptop) {
  <svg class="thumbnail" viewBox="-160 -215 320 220" aria-hidden="true">
    <Portrait model={model}/>
  </svg>
}

// The shapes below are those of a ten-inch model.
pub fn scale_of(model: Laptop) -> F64 { F64(model.screen_tenths) / 100.0 }

// This goes inside an <svg>, and stands with the middle of its base at the origin.
pub view Portrait(model: Laptop) {
  // A model that's heavy for its size is drawn thicker.
  live thickness = F64(model.grams) * 80.0 / F64(model.screen_tenths * model.screen_tenths)

  // Stepping by the golden angle gives neighbors in the catalog very different colors.
  live hue = model.id * 137 % 360

  <g class="portrait finish-{model.kind.name}" style.scale={scale_of(model)}>
    <g transform="translate(0 {-@thickness})">
      <rect class="shell" x="-70" y="-108" width="140" height="93" rx="5"/>
      <rect class="bezel" x="-68.8" y="-106.8" width="137.6" height="90" rx="4"/>
      <g transform="translate(-65 -103)"><Wallpaper kind={model.kind} hue={@hue}/></g>
      <path class="shell" d="M-70 -17H70L85 0H-85Z"/>
      <path class="keys" d="M-61 -14H61M-63.5 -11.2H63.5M-66 -8.4H66"/>
      <path class="edge" d="M-17 -5.6H17L18.5 -1.2H-18.5Z"/>
      <path class="edge" d="M-85 0H85Q85 {@thickness} 78 {@thickness}H-78Q-85 {@thickness} -85 0Z"/>
    </g>
  </g>
}

// Each kind of laptop has its own landscape, which is 130 wide and 81 high.
view Wallpaper(kind: Kind, hue: Int) {
  <rect width="130" height="81" fill="hsl({hue} 60% 80%)"/>
  <circle cx={24 + hue % 80} cy="25" r="11" fill="#fff6dc"/>
  <g fill="hsl({hue + 25} 55% 24%)" fill-opacity="0.45">
    match kind {
      :budget | :everyday => {
        <path d="M0 48Q30 26 65 47T130 42V81H0Z"/>
        <path d="M0 60Q35 72 70 57T130 58V81H0Z"/>
        <path d="M0 70Q30 58 70 72T130 72V81H0Z"/>
      }
      :ultralight => {
        <path d="M0 52H130V81H0Z"/>
        <path d="M0 68Q16 61 32 68T65 68T98 68T130 68V81H0Z"/>
        <path d="M62 54V26L78 54ZM59 54V34L48 54ZM46 56H80L75 61H51Z" fill="#fff" fill-opacity="1"/>
      }
      :business => {
        <path d="M0 50H14V34H30V52H44V28H58V46H76V38H92V54H106V32H120V48H130V81H0Z"/>
        <path d="M0 66H20V54H38V68H52V58H70V48H84V66H100V58H118V70H130V81H0Z"/>
      }
      :creator | :gaming => {
        <path d="M0 56L24 30L44 50L72 20L100 52L114 40L130 54V81H0Z"/>
        <path d="M0 66L34 48L60 66L92 46L130 70V81H0Z"/>
        <path d="M0 78L22 66L56 78L104 64L130 78V81H0Z"/>
      }
    }
  </g>
}
