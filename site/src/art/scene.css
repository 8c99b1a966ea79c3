.scene {
  display: block;
  width: 100%;
  height: auto;
  border-radius: 6px;
}

.sky-overcast { background: linear-gradient(#8499b3, #d9e2e6 78%) }
.sky-clear { background: linear-gradient(#7cbfea, #fdf3d8 85%) }
.sky-dusk { background: linear-gradient(#3b3f80, #f7b184 78%) }
