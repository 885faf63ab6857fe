import icons { Icon }
import ../rules/factor { Factor }

table drawing(factor: Factor) -> icons.Drawing {
  :rain   => icons.cloud_rain
  :mowing => icons.tractor
  :worms  => icons.worm
  :boats  => icons.ship
  :van    => icons.truck
  :gulls  => icons.bird
}

pub view FactorIcon(factor: Factor) {
  <Icon name={drawing(factor)} class="factor-icon tint-{factor.name}"/>
}

pub view FactorName(factor: Factor) {
  <span class="factor-name"><FactorIcon factor={factor}/><span>{factor.label}</span></span>
}
