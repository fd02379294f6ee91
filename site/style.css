@import "stet/look";
@import "./charts.css";

@palette { color: #d13a2e; gray: warm }

:root {
  --sun: #ffd35c;
}
