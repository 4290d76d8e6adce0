.portrait {
  width: 56px;
  height: 56px;
  border-radius: 50%;
  background: #2d3157;
}
