@import "stet/look";
@import "./styles/frame.css";
@import "./styles/slate.css";
@import "./styles/close_up.css";
@import "./styles/letters.css";
@import "./styles/results.css";
@import "./styles/labels.css";

@palette { color: #b3263e; gray: warm }
