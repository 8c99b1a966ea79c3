.drawing {
  position: relative;
  padding: 0.7rem 0.7rem 0.5rem;
  background: white;
  box-shadow: 0 1px 3px #4a351040, 0 8px 16px #4a35101a;
  rotate: 1.2deg;
}

/* This is the tape that holds it to the letter. */
.drawing::after {
  content: "";
  position: absolute;
  top: -0.7rem;
  left: 40%;
  width: 20%;
  height: 1.6rem;
  background: #f1dc9cc0;
  rotate: -3deg;
}

svg { position: absolute }
.crayon { filter: url(#crayon) }
figcaption { margin-top: 0.4rem; font-size: 0.9rem; font-style: italic; text-align: center }
