// The viaduct in its glen.
import ../drawing/elevation { height, outline, parapet_top, rings, width }
import ../rules/survey { ArchCount }

// In a year before any of its works, the viaduct is only a ghost.
pub view Scenery(arches: ArchCount, is_unbuilt: Bool) {
  // The land is drawn 1,000 wide, and stretched to the viaduct.
  stretch = F64(width(arches)) / 1000.0

  <g aria-hidden="true">
    <pattern id="ashlar" width="48" height="20" patternUnits="userSpaceOnUse">
      <path class="weathering" d="M0 0h24v10h-24zM12 10h24v10h-24z"/>
      <path class="joints" d="M0 .5H48M0 10.5H48M.5 0V10M24 0V10M12 10V20M36 10V20"/>
    </pattern>
    <g transform="scale({stretch} 1)">
      <rect id="glen" class="sky" width="1000" height={height}/>
      <path
        class="far-hills"
        d="M0 150Q90 20 190 70T380 250Q470 330 560 270T770 70Q860 -20 1000 130V520H0Z"
      />
      <path class="near-hills" d="M0 260Q200 270 380 380T650 370T1000 250V520H0Z"/>
    </g>
    <g class="masonry" class.unbuilt={is_unbuilt}>
      <path class="wall" d={outline(arches)}/>
      <path fill="url(#ashlar)" d={outline(arches)}/>
      <path class="rings" d={rings(arches, 16)}/>
      <path class="ring-joints" d={rings(arches, 16)}/>
      <path
        class="cornice"
        d="M0 {parapet_top}H{width(arches)}M0 {parapet_top + 22}H{width(arches)}"
      />
    </g>
    <g transform="scale({stretch} 1)">
      <path class="river" d="M300 474H800V520H300Z"/>
      <path class="ripples" d="M470 488h40M620 496h36M505 506h50"/>
      <path
        class="banks"
        d="M0 215Q70 250 130 350T330 452Q430 462 460 520H0ZM1000 215Q920 250 870 350T720 452Q680 470 660 520H1000Z"
      />
    </g>
  </g>
}
