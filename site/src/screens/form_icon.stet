import icons { Icon }
import ../forms { Form }

pub view FormIcon(form: Form) {
  match form {
    :aligned => <Icon name={icons.chart_no_axes_column}/>
    :stacked => <Icon name={icons.chart_column_stacked}/>
    :slices => <Icon name={icons.chart_pie}/>
    :balloons => <Icon name={icons.balloon}/>
    :shades => <Icon name={icons.contrast}/>
  }
}
