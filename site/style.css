@import "stet/look";
@import "./styles/frame.css";
@import "./styles/slate.css";

@palette { color: #b3263e; gray: warm }
