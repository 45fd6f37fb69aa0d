@import "stet/look";
@import "./figure.css";

@palette { color: #35706e; gray: warm }

:root {
  --page: #f1e6cc;
  --paper: #f8f0dc;
  --ink: #27403e;
  --teal: #5d9c94;
  --deep-teal: #2c6462;
  --pale-teal: #b9d2c3;
  --orange: #de8d55;
  --rust: #a5481d;
  --pale-orange: #f0cfa2;
}
