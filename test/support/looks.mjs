// Looks for the scripts to open the page with.

// The first design. Its properties are in a link's order.
export const signUp = {
  fill: "#2563eb",
  ink: "white",
  height: 40,
  padding: 20,
  radius: 8,
  borderWidth: 0,
  borderColor: "transparent",
  shadow: "flat",
  typeface: "sans",
  fontSize: 14,
  weight: 600,
  tracking: 0,
  letterCase: "as_written",
  hoverFill: "#2055ca",
  ringColor: "#2563eb",
  ringWidth: 2,
  ringOffset: 2,
  opacity: 50,
  grayscale: 0,
};

// A look as a link has it.
export const written = (look) => Object.values(look).join("~");
